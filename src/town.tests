// The town that most scenes begin in. It's set up on an empty database, so it always has these ids.
import ./scenes { Firm, add_company }

// Tala's shops, which are all open. Zuri has none.
pub const market: Int = 1
pub const pier: Int = 2
pub const hill: Int = 3

// Tala's attendants and devices.
pub const amina: Int = 1       // She serves Market and Pier.
pub const baraka: Int = 2      // He serves only Market.
pub const phone: Int = 3       // Market and Pier share it.
pub const chao: Int = 4        // He serves only Hill.
pub const hill_phone: Int = 5  // So does this.

// Returns Tala and Zuri, which are companies 1 and 2.
pub fn set_up() -> (Firm, Firm) {
  (tala, zuri) = (add_company("Tala"), add_company("Zuri"))
  expect tala.add_attendant("Amina", 1) == amina
  expect tala.add_attendant("Baraka", 2) == baraka
  expect tala.add_device("Shared phone") == phone
  expect tala.open_shop("Market", [amina, baraka, phone]) == market
  expect tala.open_shop("Pier", [amina, phone]) == pier
  expect tala.add_attendant("Chao", 3) == chao
  expect tala.add_device("Hill phone") == hill_phone
  expect tala.open_shop("Hill", [chao, hill_phone]) == hill
  (tala, zuri)
}
