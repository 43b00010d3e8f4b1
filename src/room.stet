// What goes on the big screen. The host's account shows it, but the whole room is watching, so it
// has nothing that a taster mustn't see.
import server/backend { User }
import ./access
import ./access { Viewer }
import ./facts
import ./guessing
import ./guessing { RollCall }
import ./remaining
import ./results
import ./results { Result }
import ./standings
import ./standings { Standings }
import ./state { State }

pub data Glass { key number: Int, roll_call: RollCall }

pub data Room { glasses: List<Glass>, latest: Result?, standings: Standings }

export query now(user: User, db: State, evening_id: Text) -> Room {
  claim succeeds == facts.hosts(db, user.id, evening_id)
  claim if succeeds {
    db.evenings.row(evening_id) is some(evening)
      and result.standings.is_true_to(db, evening_id, evening.stakes)
      and remaining.is_right(db, evening_id, evening.phase, result.standings.to_play_for)
      and if result.latest is some(latest) { latest.is_true_to(db, evening_id, evening.stakes) }
  }

  host = access.host(db, user, evening_id)
  Room {
    glasses: glasses(db, host),
    latest: results.so_far(db, host).last(),
    standings: standings.of_evening(db, host),
  }
}

// The bottles that are being tasted.
pub fn glasses(db: State, host: Viewer) -> List<Glass> {
  db.bottles.all()
    .under(host.evening_id)
    .to_list()
    .filter(((_, bottle)) => bottle.stage is :poured)
    .map((((_, number), _)) => Glass { number, roll_call: guessing.roll_call(db, host, number) })
}
