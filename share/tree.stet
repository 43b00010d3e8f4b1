// An evening's tree of places, as the page is given it: a flat list, in the order of their names.
import ./direction { shown_name }
import ./names { PlaceName }
import ./scoring { Level, Trail }

// The trail leads from the place's country down to the place itself.
pub data Place { key id: Text, name: PlaceName, trail: Trail }

pub fn Place.level(self) -> Level { Level.all[@trail.size - 1] }

pub fn Place.parent_id(self) -> Text? { @trail[..@trail.size - 1].last() }

// The places just below the end of a trail. For an empty one, those are the countries.
pub fn below(places: [Place], trail: [Text]) -> List<Place> {
  places.filter(place => place.trail[..place.trail.size - 1] == trail)
}

// A place and all that's below it.
pub fn branch(places: [Place], id: Str) -> List<Place> {
  places.filter(place => place.trail.has(id))
}

pub fn find(places: [Place], id: Str) -> Place? { places.first_where(place => place.id == id) }

// The names along a trail, as in "France › Burgundy › Chablis".
pub fn describe(places: [Place], trail: [Text]) -> Text {
  trail.filter_map(id => find(places, id)).map(place => shown_name(place.name)).join(" › ")
}
