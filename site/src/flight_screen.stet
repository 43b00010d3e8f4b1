// An evening's first screen.
import ./evening_layout { EveningLayout }

view FlightScreen(id: Text) at "/evenings/{id}" in EveningLayout {
  <p class="empty">"No bottle has been poured yet."</p>
}
