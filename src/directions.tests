// Names that run from right to left, or that try to turn the text around them.
import test_tabs { BrowserTab, css, role }
import server/scenarios { becomes_true }
import ../share/names { UserName }
import ./helpers/accounts { named, rename_account }
import ./helpers/party { on_classic_map, planned }
import ./helpers/phones { seal, walked_in }
import ./main { play }
import ./seats

with scenarios, test_tabs

test "a name that begins with a right-to-left override is shown as nnA on every screen" {
  play(() => {
    party = on_classic_map(["Chablis"])
    _ = party.walk_in("Ann")
    (guest, _) = walked_in(party, "\u{202e}nnA")
    expect guest.is_visible("You're seated as nnA")
    expect guest.value("Your name for this evening") == "nnA"
    if each(false, true) {
      guest.click("Save name")
      expect party.seated_names() == ["Ann", "nnA"]
    }

    party.pour(1)
    seal(guest, party, 1, ["France", "Burgundy", "Chablis"])
    party.unveil(1)
    guest.reload()
    room = party.host.open_tab("/room/{party.id}")
    expect [guest, room].all(tab => tab.texts(css(".pin")) == ["nnA 20"])

    party.finish()
    guest.visit("/evenings/{party.id}/standings")
    room.reload()
    for tab in [guest, room] {
      expect tab.is_visible("nnA wins the evening")
      expect tab.texts(css(".taster")) == ["nnA", "Ann"] and tab.texts(css(".total")) == ["20", "0"]
    }
  })
}

test "the field for a seat's name follows a rename from another tab" {
  play(() => {
    party = on_classic_map(["Chablis"])
    ann = party.seat("Ann")
    tab = ann.open_tab("/evenings/{party.id}")
    for (name, shown) in [("\u{202e}oB", "oB"), ("Cy", "Cy")] {
      _ = ann.send(party.renaming(ann, name))
      expect becomes_true(5s, () => tab.value("Your name for this evening") == shown)
    }
  })
}

test "the points come after a Hebrew or Arabic name on its pin, as after any other" {
  play(() => {
    party = on_classic_map(["Chablis"])
    party.pour(1)
    names: List<UserName> = [
      "דנה",
      "محمد علي",
      "\u{202b}Di\u{200f}",
      "\u{2069}רון\u{2029}לוי",
      "١٢ ٣",
    ]
    for name in names { party.walk_in(name).send(party.guess(1, "Chablis")) }

    party.unveil(1)
    tab = party.host.open_tab("/evenings/{party.id}/bottles/1")
    (pins, points) = (tab.bounding_boxes(css(".pin")), tab.bounding_boxes(css(".pin b")))
    for i, pin in pins {
      expect pin.x + pin.width - (points[i].x + points[i].width) < 12.0  // its padding
    }
  })
}

test "what's in a Hebrew place is counted after its name, in the host's tree" {
  play(() => {
    party = planned()
    party.add_place(none, "ישראל")
    party.add_place(party.place("ישראל"), "גליל")
    tab = party.host.open_tab("/evenings/{party.id}/tree")
    name = tab.bounding_box(css("[role=treeitem] span", text: "ישראל"))
    count = tab.bounding_box(css("[role=treeitem] span", text: "1 region"))
    expect name.x + name.width <= count.x
  })
}

// ## Every screen

const stems: List<Text> = ["Host", "Ann", "Gil", "Cy", "Land", "Vale", "Town", "Far"]

// Unicode's Bidi_Control, which is each character that steers the direction of text.
const controls =
  "\u{61c}\u{200e}\u{200f}\u{2069}\u{202c}\u{202a}\u{202b}\u{202d}\u{202e}\u{2066}\u{2067}\u{2068}"

// A name that has all of those, and ends from right to left.
fn unruly(stem: Str) -> UserName {
  UserName.of("{controls}{stem}{controls}שם{controls}") else panic("it's short enough")
}

// Unicode has text between U+2068 and U+2069 go its own way, and leave its neighbors alone.
fn without_isolated_names(text: Str) -> Text {
  var rest = Text(text)
  for stem in stems { rest = rest.replace("\u{2068}{stem}שם\u{2069}", "") }
  rest
}

// Expects each name in the text to be isolated, and no field or label to have a control either.
fn check_names(tab: BrowserTab) {
  var text = tab.texts(css("body"))[0]

  // In the tree's rows, a name has a box of its own instead, so that typing its first letter finds
  // it.
  for row in tab.texts(role(:treeitem)) { text = text.replace(row, "") }
  expect text.contains("שם") and not without_isolated_names(text).contains("שם")
  rest = without_isolated_names(text + tab.screen())
  for c in controls.chars { expect not rest.contains("{c}") }
}

test "no screen lets a name's controls through, or lets its direction reach what's beside it" {
  set_time_limit(3m)
  play(() => {
    party = planned()
    rename_account(party.host, unruly("Host"))
    (ann, cy) = (named("ann", unruly("Ann")), named("cy", unruly("Cy")))
    for taster in [ann, cy] { _ = taster.send(Server.seats.join(party.code())) }
    gil = party.walk_in(unruly("Gil"))
    for country in ["Land", "Far"] { party.add_place(none, unruly(country)) }
    party.add_place(party.place(unruly("Land")), unruly("Vale"))
    party.add_place(party.place(unruly("Vale")), unruly("Town"))
    party.add_bottle(1, unruly("Town"))

    (host, evening) = (party.host.open_tab("/"), "/evenings/{party.id}")
    tabs = [host, ann.open_tab("/"), gil.open_tab("/")]
    for stage in 0..4 {
      match stage {
        0 => check_hosts_forms(host, evening)
        1 => {
          party.pour(1)
          for taster in [ann, gil] { taster.send(party.guess(1, unruly("Town"))) }
          check_guessing(host, tabs[1], evening)
        }
        2 => party.unveil(1)
        else => party.finish()
      }

      for tab in tabs {
        for address in ["/", "/account", evening, "{evening}/bottles/1", "{evening}/standings"] {
          tab.visit(address)
          check_names(tab)
        }
      }

      for address in ["/people", "/room/{party.id}", "{evening}/tasters", "{evening}/tree"] {
        host.visit(address)
        check_names(host)
      }
    }
  })
}

// Takes each step, and checks the names after it.
fn check_clicks(tab: BrowserTab, address: Str, targets: [Str]) {
  tab.visit(address)
  for target in targets {
    tab.click(target)
    check_names(tab)
  }
}

fn check_hosts_forms(host: BrowserTab, evening: Str) {
  check_clicks(host, "{evening}/tasters", [css("li:last-child > .ghost")])
  check_clicks(host, "{evening}/tree", [css("[role=treeitem]", showing: "Land"), css(".danger")])
  host.click("Cancel")
  host.type("New region", "Valeשם")
  host.click("Add region")
  expect host.screen().contains("is already there.")
  check_names(host)
  host.type("New region", "")  // or else Stet's notice of unsaved typing would quote it

  check_clicks(host, evening, ["More for bottle 1", "Correct the origin or label"])
  host.type("Comes from", "land")
  expect host.count(role(:option)) == 3
  check_names(host)
}

fn check_guessing(host: BrowserTab, taster: BrowserTab, evening: Str) {
  check_clicks(host, evening, ["Reveal bottle 1"])
  check_clicks(taster, "{evening}/bottles/1", [css(".step label", showing: "Far")])
}
