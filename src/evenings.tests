import test_tabs { css }
import server/scenarios { becomes_true, wait }
import ./helpers/accounts { host_named, joined }
import ./helpers/party { details, on_classic_map, planned_by, stocked }
import ./main { play }
import ./places
import ./seats

with scenarios

test "a host plans an evening, and sees those they host or taste at, with the latest first"
    with test_tabs {
  play(() => {
    (hana, hugo) = (host_named("hana"), host_named("hugo"))
    _ = planned_by(hana, details("Spring reds", day: 20))
    _ = planned_by(hugo, details("Hugo's secret"))
    whites = planned_by(hugo, details("Whites", day: 9))
    _ = hana.send(Server.seats.join(whites.code()))
    tab = hana.open_tab("/")
    tab.click("Plan an evening")
    tab.type("Title", "Old vines")
    tab.type("Date", "2027-03-05")
    tab.click("Create the evening")
    expect tab.is_visible("Start with a country")
    tab.visit("/")
    expect tab.texts(css(".evenings h2")) == ["Spring reds", "Whites", "Old vines"]
    expect tab.texts(css(".evenings .muted")) == [
      "Mar 20, 2027 · Hosted by you",
      "Mar 9, 2027 · Hosted by hugo",
      "Mar 5, 2027 · Hosted by you",
    ]
    expect tab.has_text(css(".evenings li:nth-child(2)"), "1 taster")
  })
}

test "a taster can't plan an evening" with test_tabs {
  play(() => {
    ann = joined("ann")
    expect not ann.open_tab("/").is_visible("Plan an evening")
    expect planned_by(ann, details("Mine")) fails e and e.kind is :forbidden
  })
}

test "the host changes the details, but not the stakes once a bottle is poured" with test_tabs {
  play(() => {
    party = stocked()
    tab = party.host.open_tab("/evenings/{party.id}/settings")
    tab.type("Title", "Old vines")
    tab.type("Stakes", "ruthless")
    tab.click("Save")
    expect tab.is_visible("Mar 1, 2027 · Hosted by hana · Ruthless stakes")

    party.pour(1)
    saved = party.host.send(Server.evenings.summary(party.id)).details
    expect saved.title == "Old vines"
    softening =
      Server.evenings.change(party.id, Edit.of(saved, Details { ..saved, stakes: :gentle }))
    expect party.host.send(softening) fails e and e.message.contains("stakes can't be changed")
  })
}

test "an evening can be deleted until a bottle is poured" with test_tabs {
  play(() => {
    party = stocked()
    (ann, code) = (party.seat("ann"), party.code())
    tab = party.host.open_tab("/evenings/{party.id}/settings")
    tab.click("Delete the evening")
    if each(false, true) {
      party.pour(1)
      expect party.host.send(Server.evenings.delete(party.id, Seen.of(details("Harvest")))) fails e
        and e.message == "The tasting has begun, so the evening can't be deleted."
    } else {
      tab.click("Delete")
      expect tab.address() == "/" and ann.send(Server.evenings.mine()).is_empty()
      expect ann.send(Server.seats.join(code)) is none
    }
  })
}

test "an evening can't be ended until a bottle is poured" {
  play(() => {
    expect on_classic_map(["Chablis", "Spain"]).finish() fails e
      and e.message == "The tasting hasn't begun yet."
  })
}

test "ending the evening names its winners" with test_tabs {
  play(() => {
    party = stocked()
    (bos_guess, verdict) =
      each(("France", "ann wins the evening"), ("Burgundy", "ann and bo share the evening"))
    party.pour(1)
    party.seat("ann").send(party.guess(1, "Burgundy"))
    party.seat("bo").send(party.guess(1, bos_guess))
    expect party.finish() fails e
      and e.message == "Bottle 1 is still being tasted. Reveal it or set it aside first."

    party.unveil(1)
    tab = party.host.open_tab("/evenings/{party.id}/settings")
    tab.click("End the evening")
    tab.click("End it")
    expect tab.is_visible(verdict) and tab.is_visible("with 10 points out of 20, from 1 bottle")
    tab.click("Bottles")
    expect not tab.is_visible("Pour bottle 2") and not tab.is_visible("Add a bottle")
    expect tab.texts(css(".flight .badge")) == ["Revealed", "Not poured", "Not poured"]
  })
}

test "an evening that has ended can't be joined or changed, and keeps its secrets" {
  play(() => {
    party = stocked()
    (host, ann) = (copy party.host, party.seat("ann"))
    party.pour(1)
    party.unveil(1)
    party.finish()

    ended = "This evening has ended."
    expect party.seat("bo") fails e and e.message == ended
    expect party.pour(2) fails e and e.message == ended
    expect host.send(Server.places.add(party.id, none, "Spain")) fails e and e.message == ended
    expect party.remove_taster("ann") fails e and e.message == ended
    expect party.close_door() fails e and e.message == ended
    expect ann.send(Server.seats.join(party.code())) == party.id
    expect party.bottle(ann, 2).wine is none
  })
}

test "a taster can't change, end or delete an evening" {
  play(() => {
    party = stocked()
    (ann, saved) = (party.seat("ann"), details("Harvest"))
    expect ann.send(Server.evenings.change(party.id, Edit.of(saved, details("Mine")))) fails e
      and e.kind is :forbidden
    for call in [
      Server.evenings.finish(party.id),
      Server.evenings.delete(party.id, Seen.of(saved)),
    ] {
      expect ann.send(call) fails e and e.kind is :forbidden
    }
  })
}

test "stakes that were chosen but not saved aren't shown as the ones that a pour has fixed"
    with test_tabs {
  play(() => {
    party = stocked()
    tab = party.host.open_tab("/evenings/{party.id}/settings")
    tab.type("Stakes", "ruthless")
    party.pour(1)
    expect becomes_true(
      5s,
      () => tab.is_visible("These were fixed when the first bottle was poured."),
    )
    expect tab.value(css("select")) == "classic"
    wait(1s)
    tab.type("Title", "Old vines")
    tab.click("Save")
    expect party.host.send(Server.evenings.summary(party.id)).details == details("Old vines")
  })
}
