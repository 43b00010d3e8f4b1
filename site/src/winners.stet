// Names whoever has won an evening that has ended.
import icons { Icon }
import locale
import ../../share/direction { shown_name }
import ../../src/standings { Standings }

pub view Winners(final: Standings) {
  live winners = final.rows.filter(row => row.rank == 1 and row.total > 0)

  best = @winners.first() else return
  names = locale.list(@winners.map(row => shown_name(row.taster.name)))

  <div class="winners dark">
    <Icon name={icons.trophy}/>
    <h2>
      if @winners.size == 1 { "{names} wins the evening" } else { "{names} share the evening" }
    </h2>
    <p>
      "with {best.total.with_noun("point", "points")} out of {final.best_possible}, from {final.bottles.size.with_noun("bottle", "bottles")}"
    </p>
  </div>
}
