import test_tabs { css }
import server/scenarios { becomes_true, wait }
import ./helpers/accounts { joined }
import ./helpers/party { stocked }
import ./main { play }

with scenarios

test "a taster sees what each step risks, seals a guess, and then backs off" with test_tabs {
  play(() => {
    party = stocked()
    (ann, _) = (party.seat("ann"), party.seat("bo"))
    party.pour(1)
    tab = ann.open_tab("/evenings/{party.id}")
    tab.click("Guess bottle 1")
    expect tab.is_disabled("Seal my guess") and not tab.is_visible("Burgundy")
    for place in ["Italy", "Piedmont", "France", "Burgundy", "Meursault"] { tab.click(place) }
    expect tab.texts(css(".outcomes span")) == [
      "If you're right",
      "If it's Burgundy, but not Meursault",
      "If it's France, but not Burgundy",
      "If it's not France",
    ]
    expect tab.texts(css(".outcomes b")) == ["20", "6", "0", "0"]
    tab.type("A remark for the reveal (optional)", "Butter")
    tab.click("Seal my guess")
    expect tab.is_visible("Sealed. You can change it until the reveal.")
    expect tab.texts(css(".roll .success")) == ["ann"] and tab.texts(css(".thinking")) == ["bo"]

    tab.reload()
    tab.click("Stop at Burgundy")
    expect tab.texts(css(".outcomes b")) == ["10", "2", "0"]
    expect tab.is_visible("Until you seal this, your guess is still France › Burgundy › Meursault.")
    tab.click("Seal my guess")
    tab.click("Bottles")
    expect tab.is_visible("Your guess: France › Burgundy") and tab.is_visible("1 of 2 guessed")
    expect party.bottle(ann, 1).my_guess?.remark == "Butter"
  })
}

test "the host sees who has guessed, but not what" with test_tabs {
  play(() => {
    party = stocked()
    (ann, _) = (party.seat("ann"), party.seat("bo"))
    party.pour(1)
    tab = party.host.open_tab("/evenings/{party.id}/bottles/1")
    ann.send(party.guess(1, "Sancerre"))
    expect becomes_true(5s, () => tab.is_visible("1 of 2 guessed"))
    expect not tab.screen().contains("Sancerre") and not tab.is_visible("Seal my guess")
  })
}

test "a guess is saved whatever the network does" with test_tabs {
  play(() => {
    party = stocked()
    ann = party.seat("ann")
    party.pour(1)
    tab = ann.open_tab("/evenings/{party.id}/bottles/1")
    tab.click("Italy")
    tab.set_network(each(:lost_request(1), :lost_reply(1), :repeat(5s)))
    tab.click("Seal my guess")
    wait(45s)
    expect tab.is_visible("Sealed. You can change it until the reveal.")
    expect party.bottle(ann, 1).my_guess?.place == "Italy"
  })
}

test "only a bottle that's being tasted takes guesses" {
  play(() => {
    party = stocked()
    ann = party.seat("ann")
    party.pour(1)
    expect ann.send(party.guess(2, "Italy")) fails e
      and e.message == "Bottle 2 hasn't been poured yet."
    expect ann.send(party.guess(9, "Italy")) fails e
      and e.message == "This evening has no bottle 9."
    expect ann.send(Server.guessing.guess(party.id, 1, "atlantis", "")) fails e
      and e.kind is :not_found
    party.set_aside(1)
    expect ann.send(party.guess(1, "Italy")) fails e
      and e.message == "Bottle 1 has been set aside, so it takes no more guesses."
  })
}

test "the host, a stranger and a removed taster can't guess" {
  play(() => {
    party = stocked()
    ann = party.seat("ann")
    party.pour(1)
    party.remove_taster("ann")
    guess = party.guess(1, "Chablis")
    expect party.host.send(guess) fails e
      and e.message == "You know the answers, so you can't guess."
    expect joined("mal").send(guess) fails e and e.kind is :not_found
    expect ann.send(guess) fails e and e.message == "The host has removed you from this evening."
  })
}

test "a taster is told of each poured bottle that they haven't guessed" with test_tabs {
  play(() => {
    party = stocked()
    tab = party.seat("ann").open_tab("/evenings/{party.id}/standings")
    expect tab.count(css(".nudge")) == 0
    for number in 2..=3 { party.pour(number) }
    expect becomes_true(5s, () => tab.is_visible("Bottle 2 is in your glass."))
    wait(1s)
    tab.click("Make a guess")
    expect tab.is_visible("Where is bottle 2 from?") and tab.count(css(".nudge")) == 0
    tab.click("Italy")
    tab.click("Seal my guess")
    expect tab.is_visible("Bottle 3 is in your glass.")
  })
}

test "an evening that runs past its date still takes guesses" {
  play(() => {
    party = stocked()
    ann = party.seat("ann")
    party.pour(1)
    wait(20h)
    ann.send(party.guess(1, "Italy"))
    expect party.bottle(ann, 1).my_guess?.place == "Italy"
  })
}

test "a guess isn't called sealed while another is on its way to replace it" with test_tabs {
  play(() => {
    party = stocked()
    ann = party.seat("ann")
    party.pour(1)
    ann.send(party.guess(1, "Italy"))
    tab = ann.open_tab("/evenings/{party.id}/bottles/1")
    tab.set_network(:late_reply(5s))
    tab.click("France")
    tab.click("Seal my guess")
    tab.click("Italy")
    wait(1s)
    expect party.bottle(ann, 1).my_guess?.place == "France"
    expect not tab.is_visible("Sealed. You can change it until the reveal.")
    wait(10s)
    expect tab.is_visible("Until you seal this, your guess is still France.")
  })
}

test "whatever the screen calls sealed is what's saved once the network has caught up"
    with test_tabs {
  play(() => {
    party = stocked()
    ann = party.seat("ann")
    party.pour(1)
    ann.send(party.guess(1, "Italy"))
    tab = ann.open_tab("/evenings/{party.id}/bottles/1")
    tab.set_network(
      each(:ok, :late_request(9s), :late_reply(9s), :lost_request(2), :lost_reply(2)),
      only: "/_calls/guessing/guess",
    )
    tab.click("France")
    tab.click("Seal my guess")
    if each(false, true) {
      tab.click("Standings")
      tab.back()
    }

    // Each second, she tries both places.
    var called_sealed = Set<Text>()
    for _ in 0..15 {
      for place in ["Italy", "France"] {
        tab.click(place)
        if tab.is_visible("Sealed. You can change it until the reveal.") {
          called_sealed.add(place)
        }
      }

      wait(1s)
    }

    expect party.bottle(ann, 1).my_guess?.place == "France"
    expect called_sealed.has("France") and not called_sealed.has("Italy")
  })
}

test "the guess form warns of going past an origin, in the same words for every bottle"
    with test_tabs {
  play(() => {
    party = stocked()
    ann = party.seat("ann")
    party.add_bottle(4, "Italy")

    // These are recorded to a village, a region and a country.
    for number in [1, 3, 4] {
      party.pour(BottleNumber.of(number) else panic("it's small"))
      expect ann.open_tab("/evenings/{party.id}/bottles/{number}").texts(css(".caution")) == [
        "Some bottles go only as far as a country or a region. For those, any further step is wrong.",
      ]
    }
  })
}
