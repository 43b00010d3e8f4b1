// Goes around an evening's screens, with its title and a link to each of them.
import icons { Icon }
import locale
import router
import ../../share/direction { shown_name }
import ../../src/evenings
import ../../src/flight { ShownBottle }
import ./layout { Shell }

pub view EveningLayout(id: Text, children: view()) at "/evenings/{id}" in Shell {
  live evening = await Server.evenings.summary(id)
  live details = @evening.details
  live section = router.segments().get(2) else ""
  live bottles = await Server.flight.list(id)
  live unguessed = @bottles.first_where(needs_guess)
  live is_guessing =
    @bottles.any(bottle => needs_guess(bottle) and router.segments().get(3) == "{bottle.number}")

  <title>{@details.title}</title>
  <header class="evening">
    <hgroup>
      <h1>{@details.title}</h1>
      <p>
        "{locale.date(@details.date)} · Hosted by {shown_name(@evening.host)} · {@details.stakes.label} stakes"
      </p>
      if @evening.seat_name is some(name) { <p>"You're seated as {shown_name(name)}"</p> }
    </hgroup>
    if @evening.is_host {
      <a class="button wide-only" href="/room/{id}" target="_blank">
        <Icon name={icons.presentation}/>"Big screen"
      </a>
    }
    <nav aria-label="This evening">
      <Section href="/evenings/{id}" is_current={@section is "" | "bottles"}>
        <Icon name={icons.bottle_wine}/>
        "Bottles"
      </Section>
      <Section href="/evenings/{id}/standings" is_current={@section == "standings"}>
        <Icon name={icons.trophy}/>
        "Standings"
      </Section>
      if @evening.is_host {
        <Section href="/evenings/{id}/tree" is_current={@section == "tree"}>
          <Icon name={icons.network}/>
          "Tree"
        </Section>
        <Section href="/evenings/{id}/tasters" is_current={@section == "tasters"}>
          <Icon name={icons.users}/>
          "Tasters"
        </Section>
        <Section href="/evenings/{id}/settings" is_current={@section == "settings"}>
          <Icon name={icons.settings}/>
          "Settings"
        </Section>
      }
    </nav>
  </header>
  if not @evening.is_host and not @is_guessing and @unguessed is some(bottle) {
    <Nudge evening_id={id} number={bottle.number}/>
  }
  children()
}

fn needs_guess(bottle: ShownBottle) -> Bool { bottle.stage is :poured and bottle.my_guess is none }

// A taster may still be looking at the last reveal when the next bottle is poured.
view Nudge(evening_id: Text, number: Int) {
  <div class="nudge" role="status">
    <Icon name={icons.wine}/>
    <span>"Bottle {number} is in your glass."</span>
    <a class="button primary" href="/evenings/{evening_id}/bottles/{number}">"Make a guess"</a>
  </div>
}

view Section(href: Href, is_current: Bool, children: view()) {
  <a href={href} aria-current={if is_current { "page" }}>
    children()
  </a>
}
