// One member's entries.
import icons { Icon }
import locale
import ../../share/wording { shown_name, shown_title }
import ../../src/portfolios { Line }
import ./drawing { ShapeDrawing }
import ./layout { Shell }

view MemberScreen(id: Text) at "/members/{id}" in Shell {
  live portfolio = await Server.portfolios.of_member(id)
  live entries = @portfolio.lines.size.with_noun("entry", "entries")
  live links = @portfolio.lines.sum(it => it.network.link_count()).with_noun("link", "links")

  <title>{shown_name(@portfolio.name)}</title>
  <hgroup>
    <h1>{shown_name(@portfolio.name)}</h1>
    <p>"{@entries}, with {@links} in all"</p>
  </hgroup>
  if @portfolio.lines.is_empty() {
    <p class="empty">"No entries yet"</p>
  } else {
    <div class="gallery">
      for line in @portfolio.lines { <EntryCard line={line}/> }
    </div>
  }
  <p class="muted">"Until an entry has been judged, only its author sees it here."</p>
}

view EntryCard(line: Line) {
  live links = line.network.link_count()

  <div class="tile entry" class.unique={line.outcome?.has_bonus == true}>
    <ShapeDrawing network={line.network}/>
    <h2><a href="/challenges/{line.challenge_id}">{shown_title(line.title)}</a></h2>
    <small class="muted">{locale.moment_date(line.closes_at)}</small>
    <strong>{@links.with_noun("link", "links")}</strong>
    if line.outcome is some(outcome) {
      <span>"Place {outcome.place} of {outcome.out_of}"</span>
      if outcome.has_bonus {
        <span class="gold"><Icon name={icons.sparkles}/>" Bonus +{outcome.score - @links}"</span>
      }
      <span>"Score {outcome.score}"</span>
    } else {
      <span class="muted">"Not judged yet"</span>
    }
  </div>
}
