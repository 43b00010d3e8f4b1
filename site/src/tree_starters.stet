// Quick ways to fill a tree that's still empty.
import icons { Icon }
import locale
import ../../src/evenings { Summary }
import ../../src/planting

pub view TreeStarters(evening_id: Text, others: List<Summary>) {
  <aside class="card stack">
    <h2>"Get a head start"</h2>
    <p class="muted">
      "The classic map has about a hundred well-known places, from Alsace to the Yarra Valley. You can add to it or prune it afterward."
    </p>
    <button class="primary" on.click={await Server.planting.use_classic_map(evening_id)}>
      <Icon name={icons.map}/>
      "Use the classic map"
    </button>
    if not others.is_empty() {
      <form on.submit={await Server.planting.copy_tree(evening_id, form)}>
        <label>
          "Or start from another of your evenings"
          <select name="source_id">
            for other in others {
              <option value={other.id}>
                "{other.details.title}, {locale.date(other.details.date)}"
              </option>
            }
          </select>
        </label>
        <button>"Copy its tree"</button>
      </form>
    }
  </aside>
}
