// A closed challenge's results: the ranking, and the shapes that were found.
import fields
import extra/data_table
import ../../share/wording { shown_name }
import ../../src/results { Placing }
import ./shape_gallery { ShapeGallery }

pub view Results(placings: List<Placing>) {
  if placings.first() is some(best) {
    <dl class="stats">
      <div><dt>"Most links"</dt><dd>"{best.links}"</dd></div>
      <div><dt>"Different shapes"</dt><dd>"{Set.of(placings.map(it => it.shape)).size}"</dd></div>
      <div><dt>"Bonuses earned"</dt><dd>"{placings.count(it => it.has_bonus)}"</dd></div>
      if placings.first_where(it => it.is_mine) is some(mine) {
        <div><dt>"Your place"</dt><dd>"{mine.place} of {placings.size}"</dd></div>
      }
    </dl>
    <div class="results">
      <section class="stack"><h2>"Ranking"</h2><Ranking placings={placings}/></section>
      <section class="stack"><h2>"The shapes"</h2><ShapeGallery placings={placings}/></section>
    </div>
  } else {
    <p class="empty">"Nobody entered this challenge."</p>
  }
}

data RankingRow {
  member_id: Text,
  place: Int,
  name: Text,
  is_mine: Bool,
  links: Int,
  bonus: Int,
  score: Int,
}

RankingRow is fields.Fields

fn row_for(placing: Placing) -> RankingRow {
  Placing { member_id, place, name, is_mine, links, score, .. } = placing
  RankingRow { member_id, place, name, is_mine, links, bonus: score - links, score }
}

view Ranking(placings: List<Placing>) {
  live columns = [
    data_table.column("place", "Place"),
    data_table.column("name", "Member"),
    data_table.column("links", "Links", numeric: true),
    data_table.column("bonus", "Bonus", numeric: true),
    data_table.column("score", "Score", numeric: true),
  ]
  live table =
    data_table.table(placings.map(row_for), row => row.member_id, @columns, is_paged: false)

  <data_table.Table table={@table} label="Ranking" cards={false} class="scores">
    view cell(row, field) {
      match field {
        "place" => <Place place={row.place}/>
        "name" => <MemberName id={row.member_id} name={row.name} is_me={row.is_mine}/>
        "bonus" => if row.bonus > 0 { <strong class="gold">"+{row.bonus}"</strong> } else { "–" }
        else => "{@table.cell_text(row, field)}"
      }
    }
  </data_table.Table>
}

pub view Place(place: Int) {
  <span class="place" class.first={place == 1}>"{place}"</span>
}

pub view MemberName(id: Str, name: Str, is_me: Bool) {
  <a href="/members/{id}">
    if is_me { <strong class="me">"{shown_name(name)} (you)"</strong> } else { {shown_name(name)} }
  </a>
}
