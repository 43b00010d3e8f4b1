// One bottle, where a taster makes their guess and then watches the reveal.
import ../../src/evenings
import ../../src/flight
import ../../src/places
import ../../src/results
import ../../src/state { BottleNumber }
import ./evening_layout { EveningLayout }
import ./guess_form { GuessForm }
import ./result_views { Revealed }
import ./roll_call { RollCallList, tally }

view BottleScreen(
  id: Text,
  number: BottleNumber,
) at "/evenings/{id}/bottles/{number}" in EveningLayout {
  live evening = await Server.evenings.summary(id)
  live bottle = await Server.flight.one(id, number)
  live outcome = await Server.results.one(id, number)
  live all = await Server.places.list(id)

  match @bottle.stage {
    :waiting => <p class="empty">"Bottle {number} hasn't been poured yet."</p>
    :set_aside => <p class="empty">
      "Bottle {number} has been set aside, so nobody scores for it."
    </p>
    :revealed => {
      if @outcome is some(found) {
        <Revealed outcome={found} stakes={@evening.details.stakes} all={@all}/>
      }
    }
    :poured => {
      if not @evening.is_host {
        <GuessForm key={number} evening={@evening} bottle={@bottle} all={@all}/>
      }
      <section class="stack">
        <h2>{tally(@bottle.roll_call)}</h2>
        <RollCallList roll={@bottle.roll_call}/>
      </section>
    }
  }
}
