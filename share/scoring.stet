// How a guess is scored. The server scores reveals with this, and the page uses it to show a taster
// what they stand to win or lose.

// The ids of the places on the way down the tree: a country, then perhaps a region, then perhaps a
// village.
pub type Trail = List<Text> where 1 <= it.size <= 3

// `gain` is what a right step at that level earns.
pub table Level | label: Str | plural: Str | gain: Int {
  country       | "Country"  | "countries" | 4
  region        | "Region"   | "regions"   | 6
  village       | "Village"  | "villages"  | 10
}

pub fn Level.next(self) -> Level? { Level.all.get(Int(self) + 1) }

pub fn Level.counted(self, count: Int) -> Text { count.with_noun(@name, @plural) }

pub table Stakes | label: Str | wrong_region: Int | wrong_village: Int {
  gentle         | "Gentle"   | 1                 | 2
  classic        | "Classic"  | 2                 | 4
  ruthless       | "Ruthless" | 3                 | 8
}

// What one step adds to a score, or takes from it.
pub fn step_points(stakes: Stakes, level: Level, is_right: Bool) -> Int {
  if is_right { return level.gain }
  match level {
    :country => 0  // Nothing has been earned yet, so there's nothing to take away.
    :region => -stakes.wrong_region
    :village => -stakes.wrong_village
  }
}

// The score for a guess that takes `steps` steps, of which the first `right` are right.
pub fn points(stakes: Stakes, steps: Int, right: Int) -> Int {
  total = Level.all.sum(level => {
    if Int(level) < steps { step_points(stakes, level, Int(level) < right) } else { 0 }
  })

  max(0, total)
}

// How many steps a guess takes before it leaves the way to the origin.
pub fn right_steps(guess: [Text], origin: [Text]) -> Int {
  claim 0 <= result <= min(guess.size, origin.size)
  claim every i in 0..result { guess[i] == origin[i] }
  claim result == min(guess.size, origin.size) or guess[result] != origin[result]

  shortest = min(guess.size, origin.size)
  for i in 0..shortest {
    if guess[i] != origin[i] { return i }
  }

  shortest
}

pub fn score(stakes: Stakes, guess: Trail, origin: Trail) -> Int {
  claim result >= 0

  points(stakes, guess.size, right_steps(guess, origin))
}

// What an exactly right guess earns. It's the same at all stakes.
pub fn top_score(origin: Trail) -> Int {
  claim result == [4, 10, 20][origin.size - 1]

  Level.all.sum(level => if Int(level) < origin.size { level.gain } else { 0 })
}

// ## The brief's promises
// These are proved for all stakes, guesses and origins.

// Whether the second trail passes through the place where the first one ends, or ends there too.
spec fn leads_to(broad: [Text], detailed: [Text]) -> Bool {
  broad.size <= detailed.size and every i in 0..broad.size { broad[i] == detailed[i] }
}

pub proof fn deeper_correct_guesses_earn_more(
  stakes: Stakes,
  broad: Trail,
  deeper: Trail,
  origin: Trail,
) {
  require leads_to(broad, origin) and leads_to(deeper, origin) and broad.size < deeper.size
  claim 0 < score(stakes, broad, origin) < score(stakes, deeper, origin)
}

pub proof fn every_wrong_step_takes_points_away(
  stakes: Stakes,
  guess: Trail,
  further: Trail,
  origin: Trail,
) {
  require leads_to(guess, further) and further.size == guess.size + 1
  require not leads_to(further, origin)
  claim score(stakes, further, origin) < score(stakes, guess, origin)
    or score(stakes, further, origin) == 0
}

// The first detail that's added is wrong, and there may be another after it.
pub proof fn a_correct_guess_beats_itself_with_a_wrong_detail(
  stakes: Stakes,
  broad: Trail,
  detailed: Trail,
  origin: Trail,
) {
  require leads_to(broad, origin) and leads_to(broad, detailed) and broad.size < detailed.size
  require origin.size == broad.size or detailed[broad.size] != origin[broad.size]
  claim score(stakes, broad, origin) > score(stakes, detailed, origin)
}

// Nobody who names the origin exactly is matched by someone who names another place.
pub proof fn the_exact_origin_wins(stakes: Stakes, other: Trail, origin: Trail) {
  require other != origin
  claim score(stakes, origin, origin) > score(stakes, other, origin)
}

pub proof fn the_top_score_is_reached_and_never_passed(
  stakes: Stakes,
  guess: Trail,
  origin: Trail,
) {
  claim score(stakes, guess, origin) <= score(stakes, origin, origin) == top_score(origin)
}

pub proof fn the_wrong_country_earns_nothing(stakes: Stakes, guess: Trail, origin: Trail) {
  require guess[0] != origin[0]
  claim score(stakes, guess, origin) == 0
}
