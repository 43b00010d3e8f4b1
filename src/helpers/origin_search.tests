// The host's search for a bottle's origin, in either of the forms that have it.
import test_tabs { BrowserTab, role }
import ./party { Party }

pub fn adding_a_bottle(party: Party) -> BrowserTab {
  tab = party.host.open_tab("/evenings/{party.id}")
  tab.click("Add a bottle")
  tab
}

pub fn correcting_a_bottle(party: Party) -> BrowserTab {
  tab = party.host.open_tab("/evenings/{party.id}")
  tab.click("More for bottle 1")
  tab.click("Correct the origin or label")
  tab
}

pub fn offered(tab: BrowserTab, typed: Str) -> List<Text> {
  tab.type("Comes from", typed)
  tab.texts(role(:option))
}
