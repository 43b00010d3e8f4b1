// One bottle, where a taster makes their guess.
import ../../src/evenings
import ../../src/flight
import ../../src/places
import ../../src/state { BottleNumber }
import ./evening_layout { EveningLayout }
import ./guess_form { GuessForm }
import ./roll_call { RollCallList, tally }

view BottleScreen(
  id: Text,
  number: BottleNumber,
) at "/evenings/{id}/bottles/{number}" in EveningLayout {
  live evening = await Server.evenings.summary(id)
  live bottle = await Server.flight.one(id, number)
  live all = await Server.places.list(id)

  match @bottle.stage {
    :waiting => <p class="empty">"Bottle {number} hasn't been poured yet."</p>
    :set_aside => <p class="empty">
      "Bottle {number} has been set aside, so nobody scores for it."
    </p>
    :poured | :revealed => {
      if not @evening.is_host {
        <GuessForm key={number} evening={@evening} bottle={@bottle} all={@all}/>
      }
      <section class="stack">
        <h2>{tally(@bottle.roll_call)}</h2>
        <RollCallList roll={@bottle.roll_call}/>
      </section>
    }
  }
}
