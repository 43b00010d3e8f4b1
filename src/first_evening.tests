// The example in README.md, step by step. If this has to change, so does that.
import test_tabs { css, open_tab, role }
import server/scenarios { becomes_true }
import ./helpers/accounts { sign_in_by_form }
import ./main { play }

test "the README's first evening goes as it says" with scenarios, test_tabs {
  play(() => {
    host = open_tab("/")
    sign_in_by_form(host, "admin", "a-password")
    host.click("Plan an evening")
    host.type("Title", "Harvest")
    host.click("Create the evening")
    host.click("Use the classic map")

    host.click("Bottles")
    host.click("Add a bottle")
    host.type("Comes from", "Chablis")
    host.click(role(:option, "France › Burgundy › Chablis"))
    host.click("Add the bottle")
    host.click("Tasters")

    gil = open_tab("/", browser: "private window")
    gil.type("Door code", host.texts(css(".door-code"))[0])
    gil.type("Your name", "Gil")
    gil.click("Walk in")
    gil.click("I've written it down")

    for button in ["Bottles", "Pour bottle 1", "Pour it"] { host.click(button) }
    expect becomes_true(5s, () => gil.is_visible("Make a guess"))
    for button in ["Make a guess", "France", "Burgundy", "Meursault", "Seal my guess"] {
      gil.click(button)
    }

    for button in ["Reveal bottle 1", "Reveal it"] { host.click(button) }
    expect becomes_true(5s, () => gil.is_visible("You scored 6 out of 20"))
  })
}
