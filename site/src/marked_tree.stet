// The tree at a reveal. The way to the origin runs along the top, the wrong turns hang below it,
// and each taster is pinned where their guess stopped.
import icons { Icon }
import ../../share/direction { plain_name, shown_name }
import ../../share/names { PlaceName }
import ../../share/scoring { Level, Stakes, Trail }
import ../../share/tree { Place }
import ../../src/results { Mark, Result }
import ./stakes { signed }

// Unless `is_whole`, it leaves out the branches that nobody went down.
pub view MarkedTree(outcome: Result, stakes: Stakes, all: List<Place>, is_whole: Bool = false) {
  live shown = all.filter(place => is_whole or is_visited(outcome, place))

  <div class="marked-tree">
    <Branches outcome={outcome} stakes={stakes} places={@shown} above={[]}/>
  </div>
}

// The same in six rows at most, with all the wrong turns at each level gathered into one.
pub view GatheredTree(outcome: Result, stakes: Stakes, all: List<Place>) {
  live gathered = Result {
    ..outcome,
    marks: outcome.marks.map(mark => gather(mark, outcome.origin)),
  }

  live wrong_turns = Level.all
    .filter(level => Int(level) <= outcome.origin.size)
    .map(level => wrong_turn(outcome.origin, level))
  live shown = (all + @wrong_turns).filter(place => is_visited(@gathered, place))

  <div class="marked-tree gathered">
    <Branches outcome={@gathered} stakes={stakes} places={@shown} above={[]}/>
  </div>
}

fn gather(mark: Mark, origin: Trail) -> Mark {
  if mark.right_steps == mark.trail.size { return mark }
  Mark { ..mark, trail: wrong_turn(origin, Level.all[mark.right_steps]).trail }
}

// Stands for every place at this level that leaves the way to the origin.
fn wrong_turn(origin: Trail, level: Level) -> Place {
  id: Text = "wrong-{level.name}"
  Place {
    id,
    name: PlaceName.of("Wrong {level.name}") else panic("it's short"),
    trail: Trail.of(origin[..Int(level)] + [id]) else panic("it has a step for each level"),
  }
}

fn is_visited(outcome: Result, place: Place) -> Bool {
  outcome.origin.has(place.id) or outcome.marks.any(mark => mark.trail.has(place.id))
}

view Branches(outcome: Result, stakes: Stakes, places: List<Place>, above: List<Text>) {
  live branches = tree.below(places, above).sorted_by(place => not outcome.origin.has(place.id))

  if @branches.is_empty() { return }
  <ul>
    for place in @branches {
      is_right = outcome.origin.has(place.id)
      <li class.right={is_right} class.wrong={not is_right and is_visited(outcome, place)}>
        <Stop outcome={outcome} stakes={stakes} place={place}/>
        <Branches outcome={outcome} stakes={stakes} places={places} above={place.trail}/>
      </li>
    }
  </ul>
}

view Stop(outcome: Result, stakes: Stakes, place: Place) {
  live is_right = outcome.origin.has(place.id)
  live worth = scoring.step_points(stakes, place.level(), @is_right)
  live marks = outcome.marks.filter(mark => mark.trail == place.trail)

  <div
    class="stop"
    class.origin={place.trail == outcome.origin}
    role="group"
    aria-label={plain_name(place.name)}
  >
    <div class="place">
      if @is_right {
        <Icon name={if place.trail == outcome.origin { icons.star } else { icons.check }}/>
      } else if is_visited(outcome, place) {
        <Icon name={icons.x}/>
      }
      <span class="name">{shown_name(place.name)}</span>
      if @worth != 0 and is_visited(outcome, place) { <small>{signed(@worth)}</small> }
    </div>
    if not @marks.is_empty() {
      <div class="pins">
        for mark in @marks key mark.taster.id { <Pin mark={mark}/> }
      </div>
    }
  </div>
}

view Pin(mark: Mark) {
  <span class="pin" class.me={mark.taster.is_me}>
    "{shown_name(mark.taster.name)} " <b>{mark.points}</b>
  </span>
}
