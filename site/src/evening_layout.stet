// Goes around an evening's screens, with its title and a link to each of them.
import icons { Icon }
import locale
import router
import ../../src/evenings
import ./layout { Shell }

pub view EveningLayout(id: Text, children: view()) at "/evenings/{id}" in Shell {
  live evening = await Server.evenings.summary(id)
  live details = @evening.details
  live section = router.segments().get(2) else ""

  <title>{@details.title}</title>
  <header class="evening">
    <hgroup>
      <h1>{@details.title}</h1>
      <p>
        "{locale.date(@details.date)} · Hosted by {@evening.host} · {@details.stakes.label} stakes"
      </p>
    </hgroup>
    if @evening.is_host {
      <a class="button wide-only" href="/room/{id}" target="_blank">
        <Icon name={icons.presentation}/>"Big screen"
      </a>
    }
    <nav aria-label="This evening">
      <Section href="/evenings/{id}" is_current={@section is "" | "bottles"}>
        <Icon name={icons.bottle_wine}/>
        "Bottles"
      </Section>
      <Section href="/evenings/{id}/standings" is_current={@section == "standings"}>
        <Icon name={icons.trophy}/>
        "Standings"
      </Section>
      if @evening.is_host {
        <Section href="/evenings/{id}/tree" is_current={@section == "tree"}>
          <Icon name={icons.network}/>
          "Tree"
        </Section>
        <Section href="/evenings/{id}/tasters" is_current={@section == "tasters"}>
          <Icon name={icons.users}/>
          "Tasters"
        </Section>
        <Section href="/evenings/{id}/settings" is_current={@section == "settings"}>
          <Icon name={icons.settings}/>
          "Settings"
        </Section>
      }
    </nav>
  </header>
  children()
}

view Section(href: Href, is_current: Bool, children: view()) {
  <a href={href} aria-current={if is_current { "page" }}>
    children()
  </a>
}
