// Where the host builds the tree that tasters guess on.
import calls
import editing { Draft }
import extra/tree_view
import extra/viewers/trees
import widgets/dialog
import ../../share/direction { plain_name, shown_name }
import ../../share/scoring { Level }
import ../../share/tree { Place }
import ../../src/evenings
import ../../src/places
import ./evening_layout { EveningLayout }
import ./name_fields { show_place_name }
import ./tree_starters { TreeStarters }

view TreeScreen(id: Text) at "/evenings/{id}/tree" in EveningLayout {
  live evening = await Server.evenings.as_host(id)
  live has_begun = @evening.phase is not :preparing
  live is_open = @evening.phase is not :finished
  live all = await Server.places.list(id)
  live my_evenings = await Server.evenings.mine()
  live others = @my_evenings.filter(evening => evening.is_host and evening.id != id)
  var selected_id: Text? = none
  live selected = tree.find(@all, @selected_id else "")
  live outline =
    trees.from_records(@all, place => item_for(@all, place), place => place.parent_id())
  live rows = tree_view.tree(
    @outline,
    selected: @selected_id,
    selects_branches: true,
    on.select: @selected_id = value,
  )

  if @has_begun and @is_open {
    <p class="alert warning">
      "Tasters can see this tree now, so a place that you add could give a bottle away. Places can no longer be renamed or removed, so check the spelling."
    </p>
  }
  <div class="columns">
    <div class="card stack">
      <h2>{census(@all)}</h2>
      if not @all.is_empty() {
        <tree_view.Rows tree={@rows} label="Places" class="places"/>
      }
      if @is_open {
        <AddForm evening_id={id} parent_id={none} level={:country} on.add={@selected_id = value}/>
      }
    </div>
    if not @is_open {
      <p class="empty">
        "This evening has ended, but a new one can start from a copy of its tree."
      </p>
    } else if @selected is some(place) {
      <PlacePanel
        key={place.id}
        evening_id={id}
        all={@all}
        place={place}
        may_change={not @has_begun}
      />
    } else if @all.is_empty() {
      <TreeStarters evening_id={id} others={@others}/>
    } else if @has_begun {
      <p class="empty">"Choose a place to add to it."</p>
    } else {
      <p class="empty">
        "Choose a place to add to it, rename it or remove it. Put in more places than your bottles come from, so that the tree doesn't give them away."
      </p>
    }
  </div>
}

fn item_for(all: [Place], place: Place) -> trees.Item {
  count = tree.below(all, place.trail).size
  detail = if count > 0 and place.level().next() is some(level) { level.counted(count) } else { "" }
  trees.Item { id: place.id, label: plain_name(place.name), detail }
}

fn census(all: [Place]) -> Text {
  if all.is_empty() { return "Start with a country" }
  Level.all.map(level => level.counted(all.count(place => place.level() == level))).join(", ")
}

view PlacePanel(evening_id: Text, all: List<Place>, place: Place, may_change: Bool) {
  live branch = tree.branch(all, place.id)
  live decision = calls.deciding_on(@branch)
  live inside = tree.below(all, place.trail)

  action remove() {
    skip if running

    others = (@branch.size - 1).with_noun("place", "places")
    detail = if @inside.is_empty() { "" } else { "That also removes the {others} in it." }
    if await dialog.confirm(
      "Remove {shown_name(place.name)}?",
      detail,
      accept: "Remove",
      is_destructive: true,
    ) {
      await Server.places.remove(evening_id, place.id, @decision.seen)
    }
  }

  <aside class="card stack">
    <hgroup>
      <h2>{tree.describe(all, place.trail)}</h2>
      <p>{place.level().label}</p>
    </hgroup>
    if place.level().next() is some(level) {
      if not @inside.is_empty() {
        <ul class="row inside">
          for child in @inside { <li class="badge">{shown_name(child.name)}</li> }
        </ul>
      }
      <AddForm evening_id={evening_id} parent_id={place.id} level={level}/>
    }
    if may_change {
      <hr/>
      <RenameForm evening_id={evening_id} place={place}/>
      <button class="ghost danger" on.click={remove()}>"Remove {shown_name(place.name)}"</button>
    }
  </aside>
}

view AddForm(evening_id: Text, parent_id: Text?, level: Level, on.add: Text) {
  <form
    class="row"
    on.submit={
      id = await Server.places.add(evening_id, parent_id, form)
      form.reset()
      await on.add(id)
    }
  >
    <div>
      <input
        name="name"
        aria-label="New {level.name}"
        placeholder="New {level.name}"
        required
        autocomplete="off"
      />
    </div>
    <button>"Add {level.name}"</button>
  </form>
}

view RenameForm(evening_id: Text, place: Place) {
  var draft = Draft.of(place.name).preset((edit field) => show_place_name(edit field, place.name))

  <form
    class="row"
    edits={edit @draft}
    key={place.id}
    on.submit={await Server.places.rename(evening_id, place.id, form)}
  >
    <div><input aria-label="Name" value={edit @draft} required autocomplete="off"/></div>
    <button>"Rename"</button>
  </form>
}
