// Inputs that the routes of several modules share.
import server/owned

// Only a new name is held to this. One that's saved is read as a Text, since it may be blank.
pub type Name = Text
  where it.char_count() <= 200 and not it.is_blank(),
    "must be 1 to 200 characters, and not all white space"

// Reads a list's `after` and `limit` from the query string.
pub type Paging = owned.Wanted<100>
