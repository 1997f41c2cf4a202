// The values that routes read from a request, and their limits.
import json { Json }
import sql { Row }
import server/owned

// A list's `after` and `limit`.
pub type Paging = owned.Wanted<100>

pub type Name = Text
  where not it.is_blank() and it.char_count() <= 100,
    "must have 1 to 100 characters, and not be blank"

// The kinds of resource. An open shop has at least one of each.
pub type Kind = attendant | device
pub Kind is Json
pub Kind is Row

pub const max_staff_code = 999_999
pub type StaffCode = Int where 1 <= it <= max_staff_code

// Lower case and spaces are refused, so that they can't be used to register a device twice. Hyphens
// are kept, and the database ignores them when it compares serials.
pub type Serial = Text
  where is_serial(it), "must have 1 to 40 capital letters, digits or hyphens, and not only hyphens"

fn is_serial(text: Str) -> Bool {
  text.size <= 40
    and text.bytes.all(byte => byte is 'A'..='Z' | '0'..='9' | '-')
    and text.bytes.any(byte => byte != '-')
}
