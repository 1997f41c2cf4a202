// The sale that the tests of replacements and of `changed` begin with. It's offer 1, in which Tala
// sells Market and sends Amina. That leaves Pier without an attendant, and Market without a device.
import server/scenarios { Reply }
import ./scenes { Firm, admin, approve }
import ./town { amina, baraka, chao, market, pier }

// Zuri's attendant and device, which serve nothing.
pub const zawadi: Int = 6  // She has the same staff code as Amina.
pub const till: Int = 7

// Sets up the town, gives Zuri those two, and takes Baraka off Market.
pub fn set_up() -> (Firm, Firm) {
  (tala, zuri) = town.set_up()
  expect zuri.add_attendant("Zawadi", 1) == zawadi
  expect zuri.add_device("Till") == till
  tala.unlink(market, baraka)
  (tala, zuri)
}

// Tala names Chao for Pier.
pub fn offer(tala: Firm, zuri: Firm) -> Reply {
  tala.offer(zuri, [market], send: [amina], replacing: [(pier, chao)])
}

// Makes that offer, and has both companies approve it. Zuri names its till for Market.
pub fn agree(tala: Firm, zuri: Firm) {
  _ = (offer(tala, zuri), approve(tala.client, 1))
  expect zuri.accept(1, replacing: [(market, till)]).status() == 200
}

pub fn is_out_of_date() -> Bool { admin().get("/offers/1").json_at("is_out_of_date") == "true" }
