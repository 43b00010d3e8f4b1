// Names that run from right to left, or that try to turn the text around them.
import test_tabs { css }
import server/scenarios
import ./evenings
import ./main { play }
import ./party { with_a_chablis }
import ./state { UserName }
import ./walking_in { seal, walked_in }

with scenarios, test_tabs

test "a name that begins with a right-to-left override is shown as nnA on every screen" {
  play(() => {
    party = with_a_chablis()
    _ = party.walk_in("Ann")
    (guest, _) = walked_in(party, "\u{202e}nnA")
    expect guest.is_visible("You're seated as nnA")
    expect guest.value("Your name for this evening") == "nnA"
    party.pour(1)
    seal(guest, party, 1, ["France", "Burgundy", "Chablis"])
    party.unveil(1)
    guest.reload()
    room = party.host.open_tab("/room/{party.id}")
    expect [guest, room].all(tab => tab.texts(css(".pin")) == ["nnA 20"])

    party.host.send(Server.evenings.finish(party.id))
    guest.visit("/evenings/{party.id}/standings")
    room.reload()
    for tab in [guest, room] {
      expect tab.is_visible("nnA wins the evening")
      expect tab.texts(css(".taster")) == ["nnA", "Ann"] and tab.texts(css(".total")) == ["20", "0"]
    }
  })
}

test "the points come after a Hebrew or Arabic name on its pin, as after any other" {
  play(() => {
    party = with_a_chablis()
    party.pour(1)
    names: List<UserName> = [
      "דנה",
      "محمد علي",
      "\u{202b}Di\u{200f}",
      "\u{2069}רון\u{2029}לוי",
      "١٢ ٣",
    ]
    for name in names { party.walk_in(name).send(party.guess(1, "Chablis")) }

    party.unveil(1)
    tab = party.host.open_tab("/evenings/{party.id}/bottles/1")
    (pins, points) = (tab.bounding_boxes(css(".pin")), tab.bounding_boxes(css(".pin b")))
    for i, pin in pins {
      expect pin.x + pin.width - (points[i].x + points[i].width) < 12.0  // its padding
    }
  })
}
