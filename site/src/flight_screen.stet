// An evening's first screen, which has a card for each bottle.
import icons { Icon }
import ../../src/evenings { Summary }
import ../../src/flight { ShownBottle }
import ./badges { StageBadge }
import ./bottle_art { BottleArt }
import ./bottle_forms { NewBottleDialog }
import ./evening_layout { EveningLayout }
import ./host_controls { HostControls }
import ./roll_call { tally }
import ./seat_name_form { SeatNameForm }
import ./settings_screen { FinishButton }
import ./stakes { ScoringGuide }

view FlightScreen(id: Text) at "/evenings/{id}" in EveningLayout {
  live evening = await Server.evenings.summary(id)
  live bottles = await Server.flight.list(id)
  live is_all_tasted =
    not @bottles.is_empty() and @bottles.all(it => it.stage is :revealed | :set_aside)
  var is_adding = false

  if @evening.phase is :finished {
    <p class="alert">
      <span>
        "This evening has ended. " <a href="/evenings/{id}/standings">"See the final standings"</a>
      </span>
    </p>
  } else if @evening.is_host {
    <div class="row">
      <p class="muted">"Only you can see where a bottle comes from, until you reveal it."</p>
      <button class="end" on.click={@is_adding = true}>
        <Icon name={icons.plus}/>"Add a bottle"
      </button>
      if @is_all_tasted { <FinishButton id={id} class="primary"/> }
    </div>
  }
  if @bottles.is_empty() {
    <p class="empty">
      if @evening.is_host {
        <span>
          "Build "
          <a href="/evenings/{id}/tree">"the tree"</a>
          " first, and then add your bottles here."
        </span>
      } else {
        "You have your seat. The bottles will appear here."
      }
    </p>
  }
  <ul class="flight">
    for bottle in @bottles {
      <BottleCard evening={@evening} bottle={bottle}/>
    }
  </ul>
  if not @evening.is_host and @evening.phase is :preparing {
    if @evening.seat_name is some(name) { <SeatNameForm evening_id={id} name={name}/> }
    <ScoringGuide stakes={@evening.details.stakes}/>
  }
  if @is_adding {
    next_number = (@bottles.last()?.number else 0) + 1
    <NewBottleDialog evening_id={id} number={next_number} on.close={@is_adding = false}/>
  }
}

view BottleCard(evening: Summary, bottle: ShownBottle) {
  live address: Href = "/evenings/{evening.id}/bottles/{bottle.number}"

  <li class="card {bottle.stage.name}">
    <BottleArt number={bottle.number} stage={bottle.stage}/>
    <div class="stack">
      <div class="row heading">
        <h2>"Bottle {bottle.number}"</h2><StageBadge stage={bottle.stage} phase={evening.phase}/>
      </div>
      if bottle.wine is some(wine) {
        <p class="origin">{wine.origin}</p>
        if not wine.contents.label.is_blank() { <p class="muted">{wine.contents.label}</p> }
      }
      if bottle.my_guess is some(mine) { <p>"Your guess: {mine.place}"</p> }
      if bottle.stage is :poured {
        <a class="muted" href={@address}>{tally(bottle.roll_call)}</a>
      }
      if bottle.stage is :revealed {
        <div class="row controls">
          <a class="button" href={@address} aria-label="See the reveal of bottle {bottle.number}">
            "See the reveal"
          </a>
          if not evening.is_host {
            <b class="end points">{bottle.my_points.with_noun("point", "points")}</b>
          }
        </div>
      } else if evening.is_host and bottle.wine is some(wine) {
        <HostControls evening={evening} bottle={bottle} wine={wine}/>
      } else if bottle.stage is :poured {
        <GuessLink bottle={bottle} href={@address}/>
      }
    </div>
  </li>
}

view GuessLink(bottle: ShownBottle, href: Href) {
  live has_guessed = bottle.my_guess is not none

  <div class="row controls">
    <a class="button" class.primary={not @has_guessed} href={href}>
      if @has_guessed { "Change your guess" } else { "Guess bottle {bottle.number}" }
    </a>
  </div>
}
