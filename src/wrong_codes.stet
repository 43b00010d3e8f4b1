// Limits how many wrong door codes an account or a network can try.
import calls
import ./state { State }

// Whom a wrong code counts against. Someone with no account could start afresh at any time, so
// theirs count against their network address, as `Request.source` gives it.
pub type Tally = account(user_id: Text) | network(source: u64)

table Tally.limit(self) -> Int {
  :account(_) => 10
  :network(_) => 50
}

table Tally.reason(self) -> Str {
  :account(_) => "You've entered too many wrong codes."
  :network(_) => "Too many wrong codes have been entered on this network."
}

fn Tally.key(self) -> Text {
  match self {
    :account(user_id) => user_id
    :network(source) => "network {source}"
  }
}

// A wrong code counts for this long, and the one that reaches the limit brings a wait as long.
const period = 10m

pub fn check_may_try(db: State, tally: Tally, now: Moment) {
  times = db.wrong_codes.get(tally.key()) else return
  if times.size >= tally.limit() and now < times[times.size - 1] + period {
    fail calls.forbidden("{tally.reason()} Wait ten minutes, and then try again.")
  }
}

pub fn count(edit db: State, tally: Tally, now: Moment) {
  earlier = db.wrong_codes.get(tally.key()) else []
  db.wrong_codes.put(tally.key(), earlier.filter(then => now < then + period) + [now])
}
