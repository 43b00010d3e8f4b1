// The evening's standings, which add up the revealed bottles.
import server/backend { User }
import ../share/scoring { Stakes }
import ./access
import ./access { Viewer }
import ./facts
import ./remaining
import ./results
import ./results { Result }
import ./seats
import ./seats { Taster }
import ./state { State }

pub data Standing {
  taster: Taster,
  rank: Int,
  total: Int,
  points: List<Int?>,  // One for each revealed bottle, which is none if they made no guess.
  climb: Int,          // How many ranks the latest reveal moved them up.
}

pub data Standings {
  bottles: List<Int>,  // The numbers of the revealed bottles, in the order that they were revealed.
  rows: List<Standing>,
  best_possible: Int,  // The sum of those bottles' top scores.
  to_play_for: Int?,   // This is none before the evening begins, and once it has ended.
}

// Whether each seated taster has one row, whose total is the sum of their scores, and is no more
// than the best possible.
pub spec fn Standings.is_true_to(self, db: State, evening_id: Str, stakes: Stakes) -> Bool {
  seats.are_seated(db, evening_id, @rows.map(row => row.taster))
    and (every row in @rows {
      row.total == facts.total(db, evening_id, stakes, row.taster.id)
    })
    and are_ranked(@rows)
    and @best_possible == facts.best_possible(db, evening_id)
    and every row in @rows { row.total <= @best_possible }
}

// Whether a rank counts the tasters who have more points, and the best come first.
spec fn are_ranked(rows: [Standing]) -> Bool {
  (every row in rows { row.rank == 1 + rows.count(other => other.total > row.total) })
    and every i in 1..rows.size { rows[i - 1].total >= rows[i].total }
}

export query table_for(user: User, db: State, evening_id: Text) -> Standings {
  claim succeeds == facts.attends(db, user.id, evening_id)
  claim if succeeds {
    db.evenings.row(evening_id) is some(evening)
      and result.is_true_to(db, evening_id, evening.stakes)
      and remaining.is_right(db, evening_id, evening.phase, result.to_play_for)
  }

  of_evening(db, access.viewer(db, user, evening_id))
}

pub fn of_evening(db: State, viewer: Viewer) -> Standings {
  claim result.is_true_to(db, viewer.evening_id, viewer.evening.stakes)
  claim remaining.is_right(db, viewer.evening_id, viewer.evening.phase, result.to_play_for)

  prove every id: Text {
    facts.total(db, viewer.evening_id, viewer.evening.stakes, id)
      <= facts.best_possible(db, viewer.evening_id)
  } by {
    facts.no_total_passes_the_best_possible(db, viewer.evening_id, viewer.evening.stakes, id)
  }

  add_up(seats.seated(db, viewer), results.so_far(db, viewer), remaining.points(db, viewer))
}

fn add_up(tasters: [Taster], reveals: [Result], to_play_for: Int?) -> Standings {
  claim is_permutation(result.rows.map(row => row.taster), tasters)
  claim every row in result.rows {
    row.total == reveals.sum(found => found.points_of(row.taster.id) else 0)
  }

  claim are_ranked(result.rows)
  claim result.best_possible == reveals.sum(found => scoring.top_score(found.origin))
  claim result.to_play_for == to_play_for

  totals = totals_after(tasters, reveals)

  // Everyone is level before the first reveal, so that one doesn't count as moving anyone.
  earlier =
    totals_after(tasters, if reveals.size > 1 { reveals[..reveals.size - 1] } else { reveals })

  var rows = List<Standing>()
  for i, taster in tasters {
    rank = rank_of(totals[i], totals)
    rows.push(Standing {
      taster,
      rank,
      total: totals[i],
      points: reveals.map(bottle => bottle.points_of(taster.id)),
      climb: rank_of(earlier[i], earlier) - rank,
    })
  }

  prove rows.map(row => row.total) == totals
  prove every row in rows { row.rank == 1 + totals.count(other => other > row.total) }
  prove every row in rows { row.rank == 1 + rows.count(other => other.total > row.total) }
  Standings {
    bottles: reveals.map(bottle => bottle.number),
    rows: rows.sorted_by(row => -row.total),
    best_possible: reveals.sum(bottle => scoring.top_score(bottle.origin)),
    to_play_for,
  }
}

fn totals_after(tasters: [Taster], reveals: [Result]) -> List<Int> {
  tasters.map(taster => reveals.sum(bottle => bottle.points_of(taster.id) else 0))
}

// Those who tie share a rank, and the next is skipped, as in 1, 2, 2, 4.
fn rank_of(total: Int, totals: [Int]) -> Int { 1 + totals.count(other => other > total) }
