// The dialogs in which the host records a bottle, or corrects one. They're lazy, so that tasters
// don't wait for the Unicode tables that the search needs.
import editing { Draft }
import text_search
import widgets/combobox
import widgets/dialog
import ../../share/tree { Place }
import ../../share/typed_text
import ../../src/cellar { Contents }
import ../../src/flight { ShownWine }
import ../../src/places
import ../../src/state { BottleNumber }
import ./layout { Field }

pub lazy view NewBottleDialog(evening_id: Text, number: Int, on.close) {
  var draft = Draft<Contents>.blank()

  <dialog.Dialog aria-label="Add a bottle" on.close={on.close()}>
    <h2>"Add a bottle"</h2>
    <form
      edits={edit @draft}
      key={1}
      on.submit={
        await Server.cellar.add(evening_id, form)
        on.close()
      }
    >
      <Field label="Number on the bag" name="number" inputmode="numeric" value="{number}" required/>
      <ContentsFields evening_id={evening_id} contents={edit @draft}/>
      <footer>
        <button type="button" on.click={on.close()}>"Cancel"</button>
        <button class="primary">"Add the bottle"</button>
      </footer>
    </form>
  </dialog.Dialog>
}

pub lazy view EditBottleDialog(evening_id: Text, number: BottleNumber, wine: ShownWine, on.close) {
  var draft = Draft.of(wine.contents)
  live saved = combobox.Option { value: wine.contents.place_id else "", label: wine.origin }

  <dialog.Dialog aria-label="Bottle {number}" on.close={on.close()}>
    <h2>"Bottle {number}"</h2>
    <form
      edits={edit @draft}
      key={number}
      on.submit={
        await Server.cellar.correct(evening_id, number, form)
        on.close()
      }
    >
      <ContentsFields evening_id={evening_id} contents={edit @draft} saved={@saved}/>
      <footer>
        <button type="button" on.click={on.close()}>"Cancel"</button>
        <button class="primary">"Save"</button>
      </footer>
    </form>
  </dialog.Dialog>
}

view ContentsFields(
  evening_id: Text,
  edit contents: Draft<Contents>,
  saved: combobox.Option? = none,
) {
  var search = ""
  live all = Server.places.list(evening_id)
  live offered = @all.map(found => choices(found))
  live options = @offered.map(found => matching(found, @search))

  <div>
    <label>
      "Comes from"
      <combobox.SelectField
        value={edit @contents.place_id}
        options={@options}
        saved={saved}
        mode={:auto_highlight}
        no_options="No such place. Add it to the tree first."
        placeholder="Search for a village, region or country"
        required
        autofocus
        on.search={@search = value}
      />
    </label>
  </div>
  <Field
    label="Label, to show at the reveal (optional)"
    placeholder="Producer, wine and vintage"
    value={edit @contents.label}
    autocomplete="off"
  />
}

// Each place's option, and how its label reads.
data Choice { option: combobox.Option, reading: Text }

fn choices(all: [Place]) -> List<Choice> {
  unsorted = all.map(place => {
    label = tree.describe(all, place.trail)
    Choice {
      option: combobox.Option { value: place.id, label },
      reading: typed_text.name_key(label),
    }
  })

  unsorted.sorted_by(choice => choice.reading[..])
}

// This compares as names are compared, so a place that's refused as already there is found.
fn matching(all: [Choice], search: Str) -> List<combobox.Option> {
  wanted = typed_text.name_key(search)
  all.filter(choice => text_search.contains(choice.reading, wanted)).map(choice => choice.option)
}
