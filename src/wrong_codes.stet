// Limits how many wrong door codes an account can try.
import calls
import ./state { State }

const max_wrong_codes = 10

// A wrong code counts for this long, and the one that reaches the limit brings a wait as long.
const period = 10m

pub fn check_may_try(db: State, user_id: Str, now: Moment) {
  times = db.wrong_codes.get(user_id) else return
  if times.size >= max_wrong_codes and now < times[times.size - 1] + period {
    fail calls.forbidden(
      "You've entered too many wrong codes. Wait ten minutes, and then try again."
    )
  }
}

pub fn count(edit db: State, user_id: Str, now: Moment) {
  earlier = db.wrong_codes.get(user_id) else []
  db.wrong_codes.put(user_id, earlier.filter(then => now < then + period) + [now])
}
