// Inputs that the routes of several modules share.

pub type Name = Text where 1 <= it.char_count() <= 200
