// Plays random evenings on the server and on a plain model, and compares what everyone is sent. The
// model is written from NOTES.md, and calls none of the server's code. It covers what the proofs
// leave out: the table of points, the order of the reveals, the climbs and the roll calls.
import calls { ExportCall }
import random
import server/scenarios { TestClient, kill, start }
import ../share/scoring { Stakes }
import ./flight
import ./helpers/accounts { host_named, joined }
import ./helpers/party { Party, details, planned_by }
import ./main { play }
import ./room
import ./seats
import ./serving
import ./standings
import ./state { BottleNumber, Seat, Stage }

with scenarios

const names: List<Text> = ["ann", "bo", "cy"]

const paths: List<List<Text>> = [
  ["France"],
  ["France", "Burgundy"],
  ["France", "Burgundy", "Chablis"],
  ["France", "Burgundy", "Meursault"],
  ["France", "Loire"],
  ["France", "Loire", "Sancerre"],
  ["Italy"],
  ["Italy", "Piedmont", "Barolo"],
]

data ModelBottle {
  origin: List<Text>,
  stage: Stage = :waiting,
  guesses: Map<Text, List<Text>> = Map(),  // by the taster's name
}

data Model {
  stakes: Stakes,
  bottles: Map<Int, ModelBottle>,
  seats: Map<Text, Seat> = Map(),
  reveals: List<Int> = [],
  is_door_closed: Bool = false,
}

fn Model.seated(self) -> List<Text> { names.filter(name => @seats.get(name) == some(:seated)) }

fn Model.points(self, name: Str, number: Int) -> Int? {
  bottle = try @bottles.get(number)
  guess = try bottle.guesses.get(name)
  costs = match @stakes {
    :gentle => [0, 1, 2]
    :classic => [0, 2, 4]
    :ruthless => [0, 3, 8]
  }

  var total = 0, is_right = true
  for depth, place in guess {
    is_right = is_right and bottle.origin.get(depth) == place
    total += if is_right { [4, 6, 10][depth] } else { -costs[depth] }
  }

  max(total, 0)
}

fn Model.total(self, name: Str, reveals: [Int]) -> Int {
  reveals.sum(number => @points(name, number) else 0)
}

fn Model.rank(self, name: Str, reveals: [Int]) -> Int {
  1 + @seated().count(other => @total(other, reveals) > @total(name, reveals))
}

fn Model.best_possible(self) -> Int {
  @bottles.values().filter(it => it.stage is :revealed).sum(it => [4, 10, 20][it.origin.size - 1])
}

// The tree has villages, so for all that a taster knows, any bottle may be from one.
fn Model.to_play_for(self) -> Int? {
  if @bottles.all((_, it) => it.stage is :waiting) { return none }
  20 * @bottles.count((_, it) => it.stage is :waiting | :poured)
}

// Each row has a name, a rank, a total, a climb and the points for each reveal.
fn Model.rows(self) -> List<(Text, Int, Int, Int, List<Int?>)> {
  @seated().sorted_by(name => @rank(name, @reveals)).map(name => {
    rank = @rank(name, @reveals)
    climb = if @reveals.size < 2 { 0 } else { @rank(name, @reveals[..@reveals.size - 1]) - rank }
    (copy name, rank, @total(name, @reveals), climb, @reveals.map(number => @points(name, number)))
  })
}

// Most steps are guesses, so that a reveal has some to score.
type Step = guess | join | serve | set_aside | correct | remove_or_let_back | move_door | crash

table step_for(roll: Int) -> Step {
  0..=11  => :guess
  12..=13 => :join
  14..=18 => :serve
  19..=20 => :correct
  21..=22 => :remove_or_let_back
  23      => :set_aside
  24      => :move_door
  else    => :crash
}

// Takes the step on both, and expects the server to accept it just when the model does.
fn take_step(
  edit model: Model,
  party: Party,
  step: Step,
  taster: TestClient,
  name: Text,
  number: BottleNumber,
  path: List<Text>,
) {
  edit bottle = model.bottles.get(number) else panic("each evening has three bottles")
  (seat, place) = (model.seats.get(name), path[path.size - 1])
  match step {
    :guess => {
      is_taken = seat == some(:seated) and bottle.stage is :poured
      expect is_accepted(taster, party.guess(number, place)) == is_taken
      if is_taken { bottle.guesses[name] = path }
    }
    :join => {
      is_let_in = if seat is none { not model.is_door_closed } else { seat == some(:seated) }
      expect is_accepted(taster, Server.seats.join(party.code())) == is_let_in
      if is_let_in { model.seats[name] = :seated }
    }
    :serve if bottle.stage is :waiting => {
      party.pour(number)
      bottle.stage = :poured
    }
    :serve => {
      expect is_accepted(party.host, party.revealing(number)) == (bottle.stage is :poured)
      if bottle.stage is :poured {
        bottle.stage = :revealed
        model.reveals.push(number)
      }
    }
    :set_aside => {
      setting_aside = Server.serving.set_aside(party.id, party.seen(number))
      expect is_accepted(party.host, setting_aside) == (bottle.stage is :poured)
      if bottle.stage is :poured { bottle.stage = :set_aside }
    }
    :correct => {
      is_open = bottle.stage is :waiting | :poured
      expect is_accepted(party.host, party.correction(number, place)) == is_open
      if is_open { bottle.origin = path }
    }
    :remove_or_let_back => if seat is some(was) {
      now: Seat = if was is :seated { :removed } else { :seated }
      party.host.send(Server.seats.set_seat(party.id, party.taster_id(name), now))
      model.seats[name] = now
    }
    :move_door => {
      model.is_door_closed = not model.is_door_closed
      party.host.send(Server.seats.set_door(party.id, model.is_door_closed))
    }
    :crash => {
      kill()
      start([])
    }
  }
}

// A refusal has to be on purpose, and not a panic or a broken rule.
fn is_accepted<T: Owned>(client: TestClient, call: ExportCall<T>) -> Bool {
  status = client.post_call(call).status()
  expect status is 200 | 400 | 403 | 404
  status == 200
}

fn compare_big_screen(model: Model, party: Party) {
  shown = party.host.send(Server.room.now(party.id))
  expect shown.standings.bottles == model.reveals and shown.latest?.number == model.reveals.last()
  expect model.rows() == shown.standings.rows.map(row => {
    (copy row.taster.name, row.rank, row.total, row.climb, copy row.points)
  })

  expect shown.standings.best_possible == model.best_possible()
  expect shown.standings.to_play_for == model.to_play_for()

  poured = model.bottles.keys().filter(n => model.bottles.get(n)?.stage == some(:poured))
  expect shown.glasses.map(glass => glass.number) == poured
  for glass in shown.glasses {
    guesses = model.bottles.get(glass.number)?.guesses else panic("it's one of the three")
    expect glass.roll_call.guessed.map(it => it.name)
      == model.seated().filter(it => guesses.has(it))
    expect glass.roll_call.thinking.map(it => it.name)
      == model.seated().filter(it => not guesses.has(it))
  }
}

fn compare_phone(model: Model, party: Party, taster: TestClient, name: Str) {
  if model.seats.get(name) != some(:seated) {
    expect not is_accepted(taster, Server.flight.list(party.id))
    return
  }

  flight = taster.send(Server.flight.list(party.id))
  expect flight.map(shown => Int(shown.number)) == model.bottles.keys()
  for shown in flight {
    bottle = model.bottles.get(shown.number) else panic("it's one of the three")
    is_revealed = bottle.stage is :revealed
    expect shown.stage == bottle.stage
    expect shown.wine?.origin == if is_revealed { some(bottle.origin.join(" › ")) } else { none }
    expect shown.my_guess?.place == bottle.guesses.get(name).map(path => path.join(" › "))
    expect shown.my_points == if is_revealed { model.points(name, shown.number) else 0 } else { 0 }
  }

  current = taster.send(Server.standings.table_for(party.id))
  expect current.best_possible == model.best_possible()
    and current.to_play_for == model.to_play_for()
  expect current.rows.map(row => (copy row.taster.name, row.total, row.taster.is_me))
    == model.rows().map(row => (copy row.0, row.2, row.0 == name))
}

// Ann and Bo have seats from the start, and Cy may come late.
fn begin(host: TestClient, tasters: [TestClient], stakes: Stakes) -> (Party, Model) {
  party = planned_by(host, details("Harvest", stakes: stakes))
  party.stock()
  var model = Model { stakes, bottles: Map() }
  model.bottles[1] = ModelBottle { origin: ["France", "Burgundy", "Chablis"] }
  model.bottles[2] = ModelBottle { origin: ["Italy", "Piedmont", "Barolo"] }
  model.bottles[3] = ModelBottle { origin: ["France", "Loire"] }
  for i in 0..2 {
    _ = tasters[i].send(Server.seats.join(party.code()))
    model.seats[names[i]] = :seated
  }

  (party, model)
}

// The two evenings have the same host, tasters and bottle numbers, so that a mix-up would show.
test "two evenings at once agree with a plain model" (seed: u64, stakes: (Stakes, Stakes)) {
  set_time_limit(5m)
  play(() => {
    var rng = random.new(seed)
    (host, tasters) = (host_named("hana"), names.map(name => joined(name)))
    var evenings = [begin(host, tasters, stakes.0), begin(host, tasters, stakes.1)]
    for _ in 0..120 {
      edit evening = evenings[rng.below(2)]
      (step, who) = (step_for(rng.below(26)), rng.below(names.size))
      number = BottleNumber.of(1 + rng.below(3)) else panic("it's from 1 to 3")
      take_step(
        edit evening.1,
        evening.0,
        step,
        tasters[who],
        names[who],
        number,
        paths[rng.below(paths.size)],
      )
      compare_big_screen(evening.1, evening.0)
      compare_phone(evening.1, evening.0, tasters[who], names[who])
    }
  })
}
