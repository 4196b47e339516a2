// The first screen lists the circle's challenges.
import ../../src/account
import ../../src/challenges
import ./challenge_screen { Facts }
import ./layout { Shell }

view HomeScreen() at "/" in Shell {
  live posed = await Server.challenges.list()
  live is_staff = await Server.account.is_staff()

  <header>
    <h1>"Challenges"</h1>
    if @is_staff { <a class="button" href="/pose">"Pose a challenge"</a> }
  </header>
  if @posed.is_empty() { <p class="empty">"No challenge is open just now."</p> }
  for challenge in @posed {
    <article class="card stack">
      <h2><a href="/challenges/{challenge.id}">{challenge.notice.title}</a></h2>
      <p class="question">{challenge.terms.question()}</p>
      <Facts challenge={challenge}/>
    </article>
  }
}
