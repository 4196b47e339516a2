// The first screen has the open challenges, and then the winners of past ones.
import icons { Icon }
import locale
import widgets/relative_time { RelativeTime }
import ../../share/network { Network }
import ../../share/wording { shown_name, shown_title }
import ../../src/account
import ../../src/challenges { Challenge, Listing }
import ../../src/results { Winners }
import ./challenge_screen { Facts }
import ./drawing { Drawing, ShapeDrawing }
import ./layout { Shell }
import ./pattern_list { PatternList }

view HomeScreen() at "/" in Shell {
  live listings = await Server.challenges.list()
  live winners = await Server.results.winners()
  live is_staff = await Server.account.is_staff()
  live open = @listings.filter(it => it.challenge.stage is :open).reversed()
  live past = @listings.filter(it => it.challenge.stage is not :open).map(it => it.challenge)

  <header>
    <h1>"Challenges"</h1>
    if @is_staff { <a class="button" href="/pose">"Pose a challenge"</a> }
  </header>
  if @open.is_empty() { <p class="empty">"No challenge is open just now."</p> }
  for listing in @open key listing.challenge.id { <OpenChallenge listing={listing}/> }
  <HowItWorks/>
  if not @past.is_empty() {
    <section>
      <h2>"Past challenges"</h2>
      <div class="gallery">
        for challenge in @past {
          <PastChallenge
            challenge={challenge}
            winners={@winners.first_where(it => it.challenge_id == challenge.id)}
          />
        }
      </div>
    </section>
  }
}

view OpenChallenge(listing: Listing) {
  live challenge = listing.challenge

  <article class="card feature">
    <div class="stack">
      <div class="row">
        <span class="badge primary">
          <span>"Closes " <RelativeTime at={@challenge.notice.closes_at}/></span>
        </span>
        if listing.my_network is some(mine) {
          <span class="badge success">
            "You've sealed {mine.link_count().with_noun("link", "links")}"
          </span>
        }
      </div>
      <h2>{shown_title(@challenge.notice.title)}</h2>
      <p class="question">{@challenge.terms.question()}</p>
      <PatternList patterns={@challenge.terms.patterns}/>
      <Facts challenge={@challenge}/>
      <div class="row">
        <a class="button primary" href="/challenges/{@challenge.id}">
          if @challenge.may_enter and listing.my_network is none {
            "Build an entry"
          } else {
            "Open the challenge"
          }
        </a>
      </div>
    </div>
    <div class="paper">
      <Drawing
        network={listing.my_network else Network.unlinked(@challenge.terms.points)}
        arrangement={:circle}
      />
    </div>
  </article>
}

view PastChallenge(challenge: Challenge, winners: Winners?) {
  <a class="tile" href="/challenges/{challenge.id}">
    if winners is some(best) {
      <ShapeDrawing network={best.network}/>
    } else {
      <Drawing network={Network.unlinked(challenge.terms.points)}/>
    }
    <strong>{shown_title(challenge.notice.title)}</strong>
    <span>
      if winners is some(best) {
        names = locale.list(best.names.map(it => shown_name(it)))
        "{best.network.link_count().with_noun("link", "links")}, by {names}"
      } else if challenge.entry_count > 0 {
        "Being judged"
      } else {
        "Nobody entered"
      }
    </span>
    <small class="muted">{locale.moment_date(challenge.notice.closes_at)}</small>
  </a>
}

view HowItWorks() {
  <dl class="columns how-it-works">
    <div>
      <dt><Icon name={icons.stamp}/>"Seal one entry"</dt>
      <dd>
        "Nobody else sees it until closing, not even the setter. You can replace it until then."
      </dd>
    </div>
    <div>
      <dt><Icon name={icons.trophy}/>"Most links wins"</dt>
      <dd>"Entries are ranked by their links, and each link scores one in the standings."</dd>
    </div>
    <div>
      <dt><Icon name={icons.sparkles}/>"Be the only one"</dt>
      <dd>
        "A shape that nobody else found scores a bonus. Renumbering the points doesn't make it new."
      </dd>
    </div>
  </dl>
}
