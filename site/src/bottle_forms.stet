// The dialogs in which the host records a bottle, or corrects one.
import editing { Draft }
import text_search
import widgets/combobox
import widgets/dialog
import ../../share/tree { Place }
import ../../src/cellar { Contents }
import ../../src/flight { ShownWine }
import ../../src/places
import ../../src/state { BottleNumber }
import ./layout { Field }

pub view NewBottleDialog(evening_id: Text, number: Int, on.close) {
  var draft = Draft<Contents>.blank()

  <dialog.Dialog aria-label="Add a bottle" on.close={on.close()}>
    <h2>"Add a bottle"</h2>
    <form
      edits={edit @draft}
      key={1}
      on.submit={
        await Server.cellar.add(evening_id, form)
        on.close()
      }
    >
      <Field label="Number on the bag" name="number" inputmode="numeric" value="{number}" required/>
      <ContentsFields evening_id={evening_id} contents={edit @draft}/>
      <footer>
        <button type="button" on.click={on.close()}>"Cancel"</button>
        <button class="primary">"Add the bottle"</button>
      </footer>
    </form>
  </dialog.Dialog>
}

pub view EditBottleDialog(evening_id: Text, number: BottleNumber, wine: ShownWine, on.close) {
  var draft = Draft.of(wine.contents)
  live saved = combobox.Option { value: wine.contents.place_id else "", label: wine.origin }

  <dialog.Dialog aria-label="Bottle {number}" on.close={on.close()}>
    <h2>"Bottle {number}"</h2>
    <form
      edits={edit @draft}
      key={number}
      on.submit={
        await Server.cellar.correct(evening_id, number, form)
        on.close()
      }
    >
      <ContentsFields evening_id={evening_id} contents={edit @draft} saved={@saved}/>
      <footer>
        <button type="button" on.click={on.close()}>"Cancel"</button>
        <button class="primary">"Save"</button>
      </footer>
    </form>
  </dialog.Dialog>
}

view ContentsFields(
  evening_id: Text,
  edit contents: Draft<Contents>,
  saved: combobox.Option? = none,
) {
  var search = ""
  live all = Server.places.list(evening_id)
  live options = @all.map(found => matching(found, @search))

  <div>
    <label>
      "Comes from"
      <combobox.SelectField
        value={edit @contents.place_id}
        options={@options}
        saved={saved}
        mode={:auto_highlight}
        no_options="No such place. Add it to the tree first."
        placeholder="Search for a village, region or country"
        required
        autofocus
        on.search={@search = value}
      />
    </label>
  </div>
  <Field
    label="Label, to show at the reveal (optional)"
    placeholder="Producer, wine and vintage"
    value={edit @contents.label}
    autocomplete="off"
  />
}

fn matching(all: [Place], search: Str) -> List<combobox.Option> {
  all
    .map(place => combobox.Option { value: place.id, label: tree.describe(all, place.trail) })
    .filter(option => text_search.contains(option.label, search))
    .sorted_by(option => text_search.fold(option.label))
}
