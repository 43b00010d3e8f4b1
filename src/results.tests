import tasks
import test_tabs { css }
import server/scenarios { becomes_true, kill, start, wait }
import ./helpers/party { stocked }
import ./main { play }
import ./serving
import ./standings

with scenarios

test "a reveal marks each guess on the tree, and shows how its score adds up" with test_tabs {
  play(() => {
    party = stocked()
    party.pour(1)
    ann = party.seat("ann")
    ann.send(party.guess(1, "Meursault", remark: "Butter"))
    for (name, place) in [
      ("bo", "Chablis"), ("cy", "France"), ("di", "Sancerre"), ("ed", "Italy"),
    ] {
      party.seat(name).send(party.guess(1, place))
    }

    _ = party.seat("flo")
    tab = ann.open_tab("/evenings/{party.id}/bottles/1")
    host = party.host.open_tab("/evenings/{party.id}")
    host.click("Reveal bottle 1")
    expect host.has_text(css("dialog"), "France › Burgundy › Chablis")
    expect host.has_text(css("dialog"), "Still to guess: flo.")
    host.click("Reveal it")
    expect host.address() == "/evenings/{party.id}/bottles/1"

    expect becomes_true(5s, () => tab.is_visible("You scored 6 out of 20"))
      and tab.is_visible("Raveneau 2020")
    expect tab.texts(css(".right > .stop .name")) == ["France", "Burgundy", "Chablis"]
    expect tab.texts(css(".wrong > .stop .name")) == ["Meursault", "Loire", "Sancerre", "Italy"]
    expect tab.texts(css(".place small")) == ["+4", "+6", "+10", "−4", "−2", "−4"]
    pins = ["France", "Burgundy", "Chablis", "Meursault", "Loire", "Sancerre", "Italy"].map(
      name => { tab.texts(css(".stop[aria-label={name}] .pin")).join(", ") }
    )

    expect pins == ["cy 4", "", "bo 20", "ann 6", "", "di 0", "ed 0"]
    expect tab.texts(css(".pin.me")) == ["ann 6"] and tab.texts(css(".origin .name")) == ["Chablis"]
    expect tab.texts(css(".scores .taster")) == ["bo", "ann", "cy", "di", "ed"]
    expect tab.texts(css(".scores .points")) == ["20", "6", "4", "0", "0"]
    expect tab.texts(css(".scores li:nth-child(2) .badge"))
      == ["France +4", "Burgundy +6", "Meursault −4"]
    expect tab.is_visible("“Butter”") and tab.is_visible("No guess from flo.")

    expect not tab.is_visible("Barolo")
    tab.click("Whole tree")
    expect tab.is_visible("Barolo")
    tab.click("Bottles")
    expect tab.texts(css(".origin")) == ["France › Burgundy › Chablis"]
      and tab.is_visible("6 points")
  })
}

test "a guess that's sent before the reveal but arrives after it is refused" with test_tabs {
  play(() => {
    party = stocked()
    ann = party.seat("ann")
    party.pour(1)
    ann.send(party.guess(1, "Italy"))
    tab = ann.open_tab("/evenings/{party.id}/bottles/1")
    tab.click("France")
    tab.set_network(:late_request(3s))
    tab.click("Seal my guess")
    party.unveil(1)
    wait(10s)
    expect tab.is_visible("Bottle 1 has been revealed, so this guess came too late.")
    expect tab.texts(css(".wrong .pin")) == ["ann 0"]
  })
}

test "when guesses race the reveal, just those that were accepted are scored" {
  set_time_limit(3m)
  play(() => {
    party = stocked()
    tasters = ["ann", "bo", "cy", "di"].map(name => party.seat(name))
    party.pour(1)
    (guess, revealing) = (party.guess(1, "France"), party.revealing(1))
    replies = simulate(only: [], () => tasks.map_index(5, i => {
      if i == 4 { party.host.post_call(revealing) } else { tasters[i].post_call(guess) }
    }))

    expect replies[4].status() == 200
    for i, taster in tasters {
      expect replies[i].status() is 200 | 400
      expect party.bottle(taster, 1).my_points == if replies[i].status() == 200 { 4 } else { 0 }
    }
  })
}

test "when a correction races the reveal, just one is taken, and what's shown was confirmed" {
  set_time_limit(3m)
  play(() => {
    party = stocked()
    ann = party.seat("ann")
    party.pour(1)
    ann.send(party.guess(1, "Chablis"))
    (correction, revealing) = (party.correction(1, "Barolo"), party.revealing(1))
    replies = simulate(only: [], () => tasks.map_index(2, i => {
      if i == 0 { party.host.post_call(correction) } else { party.host.post_call(revealing) }
    }))

    shown = party.bottle(ann, 1)
    if replies[1].status() == 200 {
      expect replies[0].status() == 400
      expect shown.wine?.origin == "France › Burgundy › Chablis" and shown.my_points == 20
    } else {
      expect replies[0].status() == 200 and replies[1].contains("changed_elsewhere")
      expect shown.stage is :poured and shown.wine is none
    }
  })
}

test "a reveal is final, even after a restart" {
  play(() => {
    party = stocked()
    (host, ann) = (copy party.host, party.seat("ann"))
    party.pour(1)
    ann.send(party.guess(1, "Burgundy"))
    party.unveil(1)
    kill()
    start([])
    expect ann.send(party.guess(1, "Chablis")) fails e and e.message.contains("too late")
    expect host.send(party.correction(1, "Loire")) fails e
      and e.message == "Bottle 1 has been revealed, so it can't be changed."
    for call in [party.revealing(1), Server.serving.set_aside(party.id, party.seen(1))] {
      expect host.send(call) fails e and e.message == "Bottle 1 has already been revealed."
    }

    expect party.bottle(ann, 1).my_points == 10
  })
}

test "only the host reveals a bottle, once it's poured and as they last saw it" {
  play(() => {
    party = stocked()
    ann = party.seat("ann")
    expect party.unveil(1) fails e and e.message == "Bottle 1 hasn't been poured yet."
    party.pour(1)
    stale = party.revealing(1)
    expect ann.send(stale) fails e and e.kind is :forbidden
    _ = party.host.send(party.correction(1, "Meursault"))
    expect party.host.send(stale) fails e and e.code == "changed_elsewhere"
    for viewer in [ann, copy party.host] {
      expect viewer.send(Server.results.one(party.id, 1)) is none
    }
  })
}

test "a sealed guess survives a crash or a failing disk, and is scored once" {
  set_time_limit(3m)
  play(() => {
    party = stocked()
    ann = party.seat("ann")
    party.pour(1)
    (same_call, guess) = (ann.with_header("idempotency-key", "k1"), party.guess(1, "Burgundy"))
    _ = simulate(() => same_call.post_call(guess))
    same_call.send(guess)
    party.unveil(1)
    expect ann.send(Server.standings.table_for(party.id)).rows.map(row => row.total) == [10]
  })
}

test "the evening's own stakes are used on every screen" with test_tabs {
  play(() => {
    party = stocked(stakes: :ruthless)
    party.pour(1)
    tab = party.seat("ann").open_tab("/evenings/{party.id}/bottles/1")
    for place in ["France", "Burgundy", "Meursault"] { tab.click(place) }
    expect tab.texts(css("legend .success")) == ["+4 if right", "+6 if right", "+10 if right"]
    expect tab.texts(css("legend .danger")) == ["−3 if wrong", "−8 if wrong"]
    expect tab.texts(css(".outcomes b")) == ["20", "2", "0", "0"]
    tab.click("Seal my guess")

    party.unveil(1)
    expect becomes_true(5s, () => tab.is_visible("You scored 2 out of 20"))
      and tab.is_visible("Meursault −8")
    for screen in [tab, party.host.open_tab("/room/{party.id}")] {
      expect screen.texts(css(".place small")) == ["+4", "+6", "+10", "−8"]
    }
  })
}
