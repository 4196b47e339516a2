// One challenge.
import icons { Icon }
import locale
import ../../share/wording { shown_name, shown_title }
import ../../src/challenges { Challenge }
import ../../src/entries
import ../../src/results
import ./layout { Shell }
import ./pattern_list { PatternList }
import ./results_view { Results }
import ./setter_tools { SetterTools }
import ./workbench { LeftoverDrawing, Workbench }

view ChallengeScreen(id: Text) at "/challenges/{id}" in Shell {
  live challenge = await Server.challenges.one(id)
  live entry = await Server.entries.mine(id)
  live placings = await Server.results.of_challenge(id)

  <title>{shown_title(@challenge.notice.title)}</title>
  <header>
    <hgroup>
      <h1>{shown_title(@challenge.notice.title)}</h1>
      <p class="question">{@challenge.terms.question()}</p>
    </hgroup>
    if @challenge.may_edit or @challenge.may_delete { <SetterTools challenge={@challenge}/> }
  </header>
  <PatternList patterns={@challenge.terms.patterns}/>
  <Facts challenge={@challenge}/>
  if not @challenge.notice.note.is_blank() {
    <blockquote class="note">{@challenge.notice.note}</blockquote>
  }
  match @challenge.stage {
    :open => <Workbench challenge={@challenge} entry={@entry}/>
    :judging => <p class="empty">"This challenge has closed. The entries are being unsealed."</p>
    :closed => <Results placings={@placings}/>
  }
  if @challenge.stage is not :open { <LeftoverDrawing challenge_id={id} entry={@entry}/> }
}

pub view Facts(challenge: Challenge) {
  live verb = if challenge.stage is :open { "Closes" } else { "Closed" }

  <ul class="facts">
    <li><Icon name={icons.clock}/>"{@verb} {locale.date_time(challenge.notice.closes_at)}"</li>
    <li>
      <Icon name={icons.sparkles}/>"+{challenge.terms.bonus} for a shape that nobody else finds"
    </li>
    <li><Icon name={icons.mail}/>{challenge.entry_count.with_noun("entry", "entries")}</li>
    <li><Icon name={icons.feather}/>"Set by {shown_name(challenge.setter)}"</li>
  </ul>
}
