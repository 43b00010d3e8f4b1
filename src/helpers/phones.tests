// What guests do at their phones.
import calls { ExportCall }
import test_tabs { BrowserTab, css, open_tab }
import server/scenarios { TestClient, anonymous, as_user, checkpoint }
import ../guests
import ../seat_keys
import ./accounts { mailed_code }
import ./party { Party }

// ## On the page

// Follows the door's link on a new phone, and types a name.
pub fn at_the_door(party: Party, name: Str) -> BrowserTab {
  tab = open_tab("/?code={party.code()}", browser: name)
  tab.type("Your name", name)
  tab
}

// Returns their phone, and the key that it showed.
pub fn walked_in(party: Party, name: Str) -> (BrowserTab, Text) {
  tab = at_the_door(party, name)
  tab.click("Walk in")
  expect tab.address() == "/evenings/{party.id}"
  (tab, write_down_key(tab))
}

pub fn write_down_key(tab: BrowserTab) -> Text {
  key = tab.texts(css(".seat-key"))[0].replace(" ", "")
  tab.click("I've written it down")
  key
}

pub fn enter_key(phone: Str, key: Str) -> BrowserTab {
  tab = open_tab("/", browser: phone)
  tab.click("I have a seat key")
  tab.type("Seat key", key)
  tab.click("Return to my seat")
  tab
}

pub fn seal(tab: BrowserTab, party: Party, number: Int, places: [Str]) {
  tab.visit("/evenings/{party.id}/bottles/{number}")
  for place in places { tab.click(place) }
  tab.click("Seal my guess")
}

// ## With no page

pub fn by_key(phone: Str, key: Str) -> TestClient {
  as_user(phone).with_login(anonymous().post_call(Server.seat_keys.use_key(key)))
}

pub fn key_refusal(key: Str) -> Text { anonymous().post_call(Server.seat_keys.use_key(key)).body }

// Has a code mailed to a guest, and returns the call that brings it.
pub fn creating_account(guest: TestClient, name: Str = "Gilbert") -> ExportCall<()> {
  since = checkpoint()
  guest.send(Server.guests.create_account(name, "{name}@example.com", "a-password", none))
  Server.guests.create_account(name, "{name}@example.com", "a-password", mailed_code(name, since))
}
