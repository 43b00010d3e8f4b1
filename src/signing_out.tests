// The ways that a guest's phone can be signed out.
import test_tabs { BrowserTab, css, open_tab }
import server/scenarios { anonymous, becomes_true, checkpoint, wait }
import ./helpers/accounts { joined, mailed_code, sign_in_by_form }
import ./helpers/party { Party, on_classic_map, stocked }
import ./helpers/phones { enter_key, seal, walked_in }
import ./main { play }
import ./people
import ./reset
import ./seat_keys

with scenarios, test_tabs

const warning = "You'll need your seat key"

// Has gil@example.com sent an invitation or a reset link, and returns its address.
fn mailed_link(party: Party, is_invitation: Bool) -> Text {
  if not is_invitation { _ = joined("gil") }
  since = checkpoint()
  if is_invitation {
    party.host.send(Server.people.invite("Gilbert", "gil@example.com", :taster))
  } else {
    anonymous().send(Server.reset.send_link("gil@example.com"))
  }

  "/reset#{mailed_code("gil", since)}"
}

fn choose_password(tab: BrowserTab, link: Str) {
  tab.visit(link)
  tab.type("Password", "gils-password")
  tab.click("Set password")
}

test "signing out warns a guest that they'll need their key" {
  play(() => {
    party = stocked()
    (gil, key) = walked_in(party, "Gil")
    gil.click("Sign out")
    expect gil.screen().contains(warning)
    gil.click("Cancel")
    expect gil.is_visible("You're seated as Gil")
    gil.click("Sign out")
    gil.click("Sign out anyway")
    expect gil.is_visible("Walk in") and enter_key("Gil", key).is_visible("You're seated as Gil")

    ann = party.seat("Ann").open_tab("/")
    ann.click("Sign out")
    expect ann.is_visible("Walk in")
  })
}

test "a guest who chooses a password is warned before they're signed out, and can stay" {
  play(() => {
    party = on_classic_map(["Chablis"])
    (gil, key) = walked_in(party, "Gil")
    party.pour(1)
    seal(gil, party, 1, ["France", "Burgundy", "Chablis"])
    party.unveil(1)
    choose_password(gil, mailed_link(party, each(true, false)))
    gil.click("Sign in with it")
    expect gil.screen().contains(warning)

    stays = each(true, false)
    if stays {
      gil.click("Cancel")
      gil.click("Back to your evening")
      expect gil.is_visible("You're seated as Gil") and gil.texts(css(".points")) == ["20 points"]
    } else {
      gil.click("Sign out anyway")
      expect gil.is_visible("Walk in")
    }

    with_password = if stays { open_tab("/", browser: "laptop") } else { gil }
    sign_in_by_form(with_password, "gil", "gils-password")
    expect with_password.is_visible("Sign out") and not with_password.is_visible("Seat key")
    expect enter_key("tablet", key).texts(css(".points")) == ["20 points"]
  })
}

test "a visitor or someone with an account gets no warning when they choose a password" {
  play(() => {
    party = on_classic_map(["Chablis"])
    link = mailed_link(party, false)
    tab = open_tab("/")
    login = each("nobody", "hana", "gil")
    if login != "nobody" { sign_in_by_form(tab, login, "a-password") }
    choose_password(tab, link)
    wait(1m)
    expect tab.is_visible("Your password has been set.")
      and not tab.is_visible("Back to your evening")
    tab.click("Sign in with it")
    sign_in_by_form(tab, "gil", "gils-password")
    expect tab.is_visible("Sign out")
  })
}

test "a tab that was opened before a guest sat down warns them too" {
  play(() => {
    party = on_classic_map(["Chablis"])
    earlier = open_tab("/", browser: "Gil")
    has_link = each(true, false)
    if has_link { choose_password(earlier, mailed_link(party, true)) }
    gil = if each(true, false) {
      walked_in(party, "Gil").0
    } else {
      enter_key("Gil", party.walk_in("Gil").send(Server.seat_keys.renew()))
    }

    if has_link {
      earlier.click("Sign in with it")
    } else {
      sign_in_by_form(earlier, "hana", "a-password")
    }

    expect earlier.screen().contains(warning)
    earlier.click("Cancel")
    gil.reload()
    expect gil.is_visible("You're seated as Gil")
  })
}

test "a phone whose seat has moved to another has nothing to be warned of" {
  play(() => {
    party = on_classic_map(["Chablis"])
    (first, key) = walked_in(party, "Gil")
    _ = enter_key("second", key)
    expect becomes_true(1m, () => first.is_visible("Your session has ended."))
    if each(false, true) {
      choose_password(first, mailed_link(party, true))
      first.click("Sign in with it")
    }

    sign_in_by_form(first, "hana", "a-password")
    expect first.is_visible("People")
  })
}
