// The limits on what several routes read from a request.
import server/owned

// A list's `after` and `limit`.
pub type Paging = owned.Wanted<100>

pub type Name = Text
  where not it.is_blank() and it.char_count() <= 100,
    "must have 1 to 100 characters, and not be blank"
