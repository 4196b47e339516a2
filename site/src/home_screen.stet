// The first screen lists the circle's challenges.
import ../../src/challenges
import ./layout { Shell }

view HomeScreen() at "/" in Shell {
  live posed = await Server.challenges.list()

  <h1>"Challenges"</h1>
  if @posed.is_empty() { <p class="empty">"No challenge is open just now."</p> }
  for challenge in @posed {
    <article class="card stack">
      <h2>{challenge.notice.title}</h2>
      <p>{challenge.terms.question()}</p>
    </article>
  }
}
