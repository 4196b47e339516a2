// The circle's league table.
import extra/data_table
import widgets/tabs
import ../../src/standings { Standing }
import ./layout { Shell }
import ./results_view { MemberName, Place }

view StandingsScreen(edit year: Int? = none) at "/standings" in Shell {
  live years = await Server.standings.years()
  live zone_name = await Server.standings.zone_name()
  live rows = await Server.standings.of_year(@year)
  live choices: List<Int?> = [none] + @years.map(it => some(it))

  <title>"Standings"</title>
  <hgroup>
    <h1>"Standings"</h1>
    <p>"Each entry scores its links, and the bonus if nobody else found its shape."</p>
  </hgroup>
  <tabs.Tabs
    id="years"
    aria-label="Year"
    items={@choices}
    selected={@year}
    on.select={@year = value}
  >
    view label(choice) {
      if choice is some(number) { "{number}" } else { "All time" }
    }
  </tabs.Tabs>
  <tabs.Panel id="years">
    if @rows.is_empty() {
      <p class="empty">"Scores will appear here once a challenge with entries has closed."</p>
    } else {
      <StandingsTable rows={@rows}/>
    }
  </tabs.Panel>
  <p class="muted">"Years go by when each challenge closed, in the time zone {@zone_name}."</p>
}

view StandingsTable(rows: List<Standing>) {
  live columns = [
    data_table.column("place", "Place"),
    data_table.column("name", "Member"),
    data_table.column("score", "Score", numeric: true),
    data_table.column("entries", "Entries", numeric: true),
    data_table.column("wins", "Wins", numeric: true),
    data_table.column("bonuses", "Bonuses", numeric: true),
  ]
  live table = data_table.table(rows, row => row.member_id, @columns, is_paged: false)

  <data_table.Table table={@table} label="Standings" cards={false} class="scores">
    view cell(row, field) {
      match field {
        "place" => <Place place={row.place}/>
        "name" => <MemberName id={row.member_id} name={row.name} is_me={row.is_mine}/>
        "score" => <strong>"{row.score}"</strong>
        else => "{@table.cell_text(row, field)}"
      }
    }
  </data_table.Table>
}
