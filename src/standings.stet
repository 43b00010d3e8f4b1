// The evening's standings, which add up the revealed bottles.
import server/backend { User }
import ./access
import ./access { Viewer }
import ./results
import ./results { Result }
import ./seats
import ./seats { Taster }
import ./state { State }

pub data Standing {
  taster: Taster,
  rank: Int,
  total: Int,
  points: List<Int?>,  // One for each revealed bottle, which is none if they made no guess.
  climb: Int,          // How many ranks the latest reveal moved them up.
}

// `bottles` has the numbers of the revealed bottles, in the order that they were revealed.
pub data Standings { bottles: List<Int>, rows: List<Standing> }

export query table_for(user: User, db: State, evening_id: Text) -> Standings {
  of_evening(db, access.viewer(db, user, evening_id))
}

pub fn of_evening(db: State, viewer: Viewer) -> Standings {
  add_up(seats.seated(db, viewer), results.so_far(db, viewer))
}

fn add_up(tasters: [Taster], reveals: [Result]) -> Standings {
  totals = totals_after(tasters, reveals)

  // Everyone is level before the first reveal, so that one doesn't count as moving anyone.
  earlier =
    totals_after(tasters, if reveals.size > 1 { reveals[..reveals.size - 1] } else { reveals })

  var rows = List<Standing>()
  for i, taster in tasters {
    rank = rank_of(totals[i], totals)
    rows.push(Standing {
      taster,
      rank,
      total: totals[i],
      points: reveals.map(bottle => bottle.points_of(taster.id)),
      climb: rank_of(earlier[i], earlier) - rank,
    })
  }

  Standings { bottles: reveals.map(bottle => bottle.number), rows: rows.sorted_by(row => row.rank) }
}

fn totals_after(tasters: [Taster], reveals: [Result]) -> List<Int> {
  tasters.map(taster => reveals.sum(bottle => bottle.points_of(taster.id) else 0))
}

// Those who tie share a rank, and the next is skipped, as in 1, 2, 2, 4.
fn rank_of(total: Int, totals: [Int]) -> Int { 1 + totals.count(other => other > total) }
