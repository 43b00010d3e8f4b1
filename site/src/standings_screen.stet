// The evening's standings, with each taster's score for each revealed bottle.
import avatar { Avatar }
import fields
import extra/data_table
import ../../share/direction { plain_name, shown_name }
import ../../src/evenings
import ../../src/standings { Standing, Standings }
import ./badges { Climb }
import ./evening_layout { EveningLayout }
import ./stakes { ScoringGuide }
import ./top_scores { TopScores }
import ./winners { Winners }

view StandingsScreen(id: Text) at "/evenings/{id}/standings" in EveningLayout {
  live evening = await Server.evenings.summary(id)
  live current = await Server.standings.table_for(id)

  if @evening.phase is :finished { <Winners final={@current}/> }
  if @current.bottles.is_empty() {
    <p class="empty">"The standings will appear when the first bottle is revealed."</p>
  } else {
    <TopScores current={@current}/>
    <StandingsTable current={@current}/>
  }
  <ScoringGuide stakes={@evening.details.stakes}/>
}

// The part of a standing that the table sorts by. `at` is its position among the standings.
data Row { at: Int, rank: Int, name: Text, total: Int }

Row is fields.Fields

view StandingsTable(current: Standings) {
  live rows = List.filled_by(current.rows.size, at => {
    standing = current.rows[at]
    Row { at, rank: standing.rank, name: standing.taster.name, total: standing.total }
  })

  live columns = columns_for(current.bottles)
  live sheet = data_table.table(@rows, row => "{row.at}", @columns, default_sort: "rank")

  <data_table.Table table={@sheet} label="Standings" class="standings" cards={false}>
    view cell(row, field) {
      if current.rows.get(row.at) is some(standing) {
        <Cell standing={standing} bottles={current.bottles} field={field}/>
      }
    }
  </data_table.Table>
  if @sheet.page_count > 1 { <data_table.Footer table={@sheet}/> }
}

// A bottle's column is known by its number.
fn columns_for(bottles: [Int]) -> List<data_table.Column> {
  var columns: List<data_table.Column> = [
    data_table.column("rank", "Rank"),
    data_table.column("name", "Taster"),
    data_table.column("total", "Total"),
  ]

  for number in bottles {
    columns.push(data_table.column("{number}", "Bottle {number}", numeric: true, has_data: false))
  }

  columns
}

view Cell(standing: Standing, bottles: List<Int>, field: Text) {
  match field {
    "rank" => <span class="rank" class.first={standing.rank == 1}>{standing.rank}</span>
    "name" => <span class="who">
      <Avatar name={plain_name(standing.taster.name)} class="wide-only"/>
      <span class="taster">{shown_name(standing.taster.name)}</span>
      if standing.taster.is_me { <span class="badge primary">"You"</span> }
      <Climb ranks={standing.climb}/>
    </span>
    "total" => <b class="total">{standing.total}</b>
    else => <span class="points">{points_text(standing, bottles, field)}</span>
  }
}

fn points_text(standing: Standing, bottles: [Int], field: Str) -> Text {
  at = bottles.find_where(number => "{number}" == field) else return ""
  if standing.points[at] is some(points) { "{points}" } else { "–" }
}
