// What the server saves. Rows are held in memory, and each change is synced to a log on disk before
// the reply is sent.
import time
import server/members
import server/private_rows { Private }
import server/saved_state
import server/store
import ../share/names { PlaceName, UserName }
import ../share/scoring { Stakes, Trail }
import ./roles { Role }
import ./row_rules
import ./rules
import ./tree_rules
import ../share/typed_text

// A form shows the message that follows each `where`.
pub type Title = Text
  where not it.is_blank() and it.char_count() <= 80, "Enter a title of up to 80 characters."

// An evening begins when its first bottle is poured.
pub type Phase = preparing | tasting | finished

pub data Evening {
  host_id: Text,
  title: Title,
  date: time.Date,
  stakes: Stakes,
  code: Text,
  phase: Phase = :preparing,
  is_door_closed: Bool = false,
  is_accounts_only: Bool = true,  // as it was for every evening before there were guests
}

pub data EveningIndexes { host: store.Index<Text>, code: store.Index<Text> }

pub EveningIndexes is store.Indexes<Text, Evening> {
  fn add_keys(edit self, _id: Text, evening: Evening) {
    @host.add(evening.host_id)
    @code.add_unique(evening.code)
  }
}

pub type Seat = seated | removed

pub data SeatIndexes { taster: store.Index<Text> }

pub SeatIndexes is store.Indexes<(Text, Text), Seat> {
  fn add_keys(edit self, key: (Text, Text), seat: Seat) {
    if seat is :seated { @taster.add(key.1) }
  }
}

// Finds an evening's seats by how their names read.
pub data SeatNameIndexes { reading: store.Index<(Text, Text)> }

pub SeatNameIndexes is store.Indexes<(Text, Text), UserName> {
  fn add_keys(edit self, key: (Text, Text), name: UserName) {
    @reading.add((key.0, typed_text.name_key(name)))
  }
}

// A seat that was taken without an account. A guest is another user on each phone that they use, so
// their seat, its name and their guesses are saved under an id of their own.
pub data GuestSeat {
  taster_id: Text,
  key_hash: Text? = none,
  is_key_unwritten: Bool = false,  // until they say that they've written it down, or use it
}

// The same seat, once its guest is known to have its key.
pub fn GuestSeat.with_key_written(self) -> GuestSeat {
  GuestSeat { ..self, is_key_unwritten: false }
}

pub data GuestSeatIndexes { user: store.Index<Text>, key: store.Index<Text> }

pub GuestSeatIndexes is store.Indexes<(Text, Text), GuestSeat> {
  fn add_keys(edit self, key: (Text, Text), seat: GuestSeat) {
    @user.add_unique(key.1)
    if seat.key_hash is some(hash) { @key.add_unique(hash) }
  }
}

// The trail ends with the place's own id.
pub data SavedPlace { name: PlaceName, trail: Trail }

pub type BottleNumber = Int where 1 <= it <= 99, "Enter a number from 1 to 99."
pub type Label = Text where it.char_count() <= 120, "Keep the label to 120 characters."
pub type Stage = waiting | poured | revealed | set_aside

// What everyone at the evening may know about a bottle.
pub data Bottle {
  stage: Stage = :waiting,
  reveals_before: Int = 0,  // Once it's revealed, this is how many were revealed before it.
}

// What's in a bottle, which is the host's secret until the reveal.
pub data Wine { origin: Trail, label: Label }

pub type Remark = Text where it.char_count() <= 140, "Keep your remark to 140 characters."

// A guess is its taster's secret until the reveal.
pub data Guess { trail: Trail, remark: Remark }

pub type State {
  // By user id. Show these to others, and not email addresses. A taster goes by their seat's name.
  // Every account has one, and a guest has none.
  pub names: store.Table<Text, UserName> = store.Table(),
  pub evenings: store.Table<Text, Evening, store.InMemory, EveningIndexes> = store.Table(),

  // Both of these are by evening and taster.
  pub seats: store.Table<(Text, Text), Seat, store.InMemory, SeatIndexes> = store.Table(),
  pub seat_names: store.Table<(Text, Text), UserName, store.InMemory, SeatNameIndexes> =
    store.Table(),

  // By evening and the user who has the seat now.
  pub guest_seats: store.Table<(Text, Text), GuestSeat, store.InMemory, GuestSeatIndexes> =
    store.Table(),

  pub places: store.Table<(Text, Text), SavedPlace> = store.Table(),  // by evening and id

  // Both of these are by evening and bottle number. A wine's owner is the host.
  pub bottles: store.Table<(Text, Int), Bottle> = store.Table(),
  pub wines: store.Table<(Text, Int), Private<Wine>> = store.Table(),

  // By evening, bottle number and taster.
  pub guesses: store.Table<(Text, Int, Text), Private<Guess>> = store.Table(),

  // By account or network: when it entered its last few wrong door codes. A restart forgets these.
  pub wrong_codes: store.Table<Text, List<Moment>, store.Unsaved> = store.Table(),
}

pub State is store.Tables

pub fn State.has_account(self, user_id: Str) -> Bool { @names.has(user_id) }

// The id that a user's seat and guesses at this evening are under. It's their own, unless they came
// as a guest.
pub fn State.taster_id(self, evening_id: Str, user_id: Str) -> Text {
  @guest_seats.get((evening_id, user_id))?.taster_id else Text(user_id)
}

// The evening at which the user took a seat as a guest, if they did.
pub fn State.guest_evening(self, user_id: Str) -> Text? {
  @guest_seats.find(it => it.user, user_id).map(((key, _)) => key.0)
}

pub const database = saved_state.Database<State>.new()

// Users sign in with an email address that they've shown is theirs. Their session is in a cookie.
pub const store_options: saved_state.Options = saved_state.Options {
  members: members.Options {
    token_transport: :cookie,
    names: :confirmed_emails,
    // An admin who leaves can then be removed by another.
    top_role: Role.admin.rank(),
  },
}

pub State is saved_state.Stored {
  keeps_members = true
  keeps_jobs = true
  staff_role = Role.host.rank()  // The lowest rank for an export that takes `Staff`.

  // This runs after every change, whichever mutation, job or sign-up made it. If a rule is broken,
  // nothing is saved. A rule with a `proved require` is also proved for every mutation.
  fn rules(before: State, after: State, edit tx: saved_state.Tx) {
    // A new table won't compile until it's listed here.
    State {
      names: _,
      evenings: _,
      seats: _,
      seat_names: _,
      guest_seats: _,
      places: _,
      bottles: _,
      wines: _,
      guesses: _,
      wrong_codes: _,
    } = after

    tx.guard_rule("only a host sets someone else's name", rules.own_name(before, after, tx))

    own_evenings = tx.keeps_rule(
      "only a host plans an evening, and only they change it",
      rules.own_evenings(before, after, tx),
    )
    proved require own_evenings

    own_seats = tx.keeps_rule(
      "tasters take their own seats, and only the host removes them or lets them back",
      rules.own_seats(before, after, tx),
    )
    proved require own_seats

    closed_doors_hold = tx.keeps_rule(
      "nobody gets a new seat while the door is closed",
      rules.closed_doors_hold(before, after),
    )
    proved require closed_doors_hold

    accounts_only_holds = tx.keeps_rule(
      "no guest gets a new seat while the evening is for accounts only",
      rules.accounts_only_holds(before, after, tx),
    )
    proved require accounts_only_holds

    guests_have_one_seat =
      tx.keeps_rule("a guest has at most one seat", rules.guests_have_one_seat(before, after, tx))
    proved require guests_have_one_seat

    guests_keep_their_seats = tx.keeps_rule(
      "only a guest changes their key, and their seat only moves if it has one",
      rules.guests_keep_their_seats(before, after, tx),
    )
    proved require guests_keep_their_seats

    seat_names_differ = tx.keeps_rule(
      "no two seats at an evening have names that read the same",
      rules.seat_names_differ(before, after),
    )
    proved require seat_names_differ

    seat_names_stand = tx.keeps_rule(
      "a seat has a name, which only its taster changes, and only until a bottle is poured",
      rules.seat_names_stand(before, after, tx),
    )
    proved require seat_names_stand

    host_builds_tree = tx.keeps_rule(
      "only the host changes the tree, and no place moves",
      rules.host_builds_tree(before, after, tx),
    )
    proved require host_builds_tree

    host_keeps_cellar = tx.keeps_rule(
      "only the host changes a bottle, or what's in it",
      rules.host_keeps_cellar(before, after, tx),
    )
    proved require host_keeps_cellar

    stages_in_order = tx.keeps_rule(
      "a bottle is poured, and then revealed or set aside for good",
      rules.stages_in_order(before, after),
    )
    proved require stages_in_order

    terms_stand = tx.keeps_rule(
      "once a bottle is poured, the evening stays, and its stakes and places don't change",
      rules.terms_stand(before, after),
    )
    proved require terms_stand

    own_guesses = tx.keeps_rule(
      "only a seated taster guesses, and only in their own name",
      rules.own_guesses(before, after, tx),
    )
    proved require own_guesses

    guesses_in_time = tx.keeps_rule(
      "a guess is only made or changed while its bottle is being tasted",
      rules.guesses_in_time(before, after),
    )
    proved require guesses_in_time

    revealed_wines_stay = tx.keeps_rule(
      "a bottle's origin doesn't change once it's revealed",
      rules.revealed_wines_stay(before, after),
    )
    proved require revealed_wines_stay

    endings_are_final = tx.keeps_rule(
      "nothing changes in an evening that has ended",
      rules.endings_are_final(before, after),
    )
    proved require endings_are_final

    tx.guard_rule(
      "every place, origin and guess is on the tree",
      tree_rules.all_hold(before, after),
    )
  }

  // These run after every change too, and on all of the rows when a new release starts.
  fn invariants(before: State, after: State, edit checks: saved_state.Checks) {
    are_paired = row_rules.bottles_have_wines(before, after)
    bottles_have_wines =
      checks.keeps_rule("every bottle has a wine, and every wine has a bottle", are_paired)
    proved require bottles_have_wines

    are_owned = row_rules.tasters_own_guesses(before, after)
    tasters_own_guesses =
      checks.keeps_rule("a guess belongs to the taster whose name it's under", are_owned)
    proved require tasters_own_guesses

    // Those two tests are enough to keep every row valid, and to show it of the rows at a start.
    proved require if before.is_valid() and checks.have_passed() and are_paired and are_owned {
      after.is_valid()
    }
  }
}

// What the invariants make true of all the saved rows. Other proofs rest on this.
pub spec fn State.is_valid(self) -> Bool {
  (every key: (Text, Int) { (@bottles.row(key) is none) == (@wines.row(key) is none) })
    and every key: (Text, Int, Text) {
      if @guesses.row(key) is some(row) { row.owner == key.2 }
    }
}

pub proof fn new_state_is_valid() { claim State {}.is_valid() }
