// One member's entries.
import icons { Icon }
import locale
import ../../share/wording { shown_name, shown_title }
import ../../src/portfolios { ListedEntry }
import ./drawing { ShapeDrawing }
import ./layout { Shell }

view MemberScreen(id: Text) at "/members/{id}" in Shell {
  live member = await Server.portfolios.of_member(id)
  live entries = @member.lines
  live count = @entries.size.with_noun("entry", "entries")
  live links = @entries.sum(it => it.network.link_count()).with_noun("link", "links")

  <title>{shown_name(@member.name)}</title>
  <hgroup>
    <h1>{shown_name(@member.name)}</h1>
    <p>"{@count}, with {@links} in all"</p>
  </hgroup>
  if @entries.is_empty() {
    <p class="empty">"No entries yet"</p>
  } else {
    <div class="gallery">
      for entry in @entries { <EntryCard entry={entry}/> }
    </div>
  }
  <p class="muted">"Until an entry has been judged, only its author sees it here."</p>
}

view EntryCard(entry: ListedEntry) {
  live links = entry.network.link_count()

  <div class="tile entry" class.unique={entry.outcome?.has_bonus == true}>
    <ShapeDrawing network={entry.network}/>
    <h2><a href="/challenges/{entry.challenge_id}">{shown_title(entry.title)}</a></h2>
    <small class="muted">{locale.moment_date(entry.closes_at)}</small>
    <strong>{@links.with_noun("link", "links")}</strong>
    if entry.outcome is some(outcome) {
      <span>"Place {outcome.place} of {outcome.out_of}"</span>
      if outcome.has_bonus {
        <span class="gold"><Icon name={icons.sparkles}/>" Bonus +{outcome.score - @links}"</span>
      }
      <span>"Score {outcome.score}"</span>
    } else {
      <span class="muted">"Not judged yet"</span>
    }
  </div>
}
