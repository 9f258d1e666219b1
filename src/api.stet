// Inputs that the routes of several modules share.
import error
import json { Json }
import server/http
import server/owned

// Only a new name is held to this. One that's saved is read as a Text, since it may be blank.
pub type Name = Text
  where it.char_count() <= 200 and not it.is_blank(),
    "must be 1 to 200 characters, and not all white space"

// A write that takes no body has this as its first input, so that nothing it's sent is ignored.
pub data NoBody {}
data EmptyObject is Json {}

pub NoBody is http.Input {
  source = :body
  fn read(request: http.Request, _name: Str) -> NoBody {
    body = request.any_sent().body()
    if body.is_empty() { return NoBody {} }
    _ = json.decode_strict<EmptyObject>(body) catch _ {
      fail error.bad_request("This takes no body. Send none, or an empty JSON object.")
    }

    NoBody {}
  }
}

// Reads a list's `after` and `limit` from the query string.
pub type Paging = owned.Wanted<100>
