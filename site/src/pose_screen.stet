// Where a setter poses a challenge.
import locale
import router
import time
import ../../share/terms { Bonus, LoopLength, PointCount, Terms }
import ../../src/account
import ../../src/setting
import ./layout { Field, Shell }

view PoseScreen() at "/pose" in Shell {
  live is_staff = await Server.account.is_staff()

  <title>"Pose a challenge"</title>
  if @is_staff {
    <h1>"Pose a challenge"</h1>
    <PoseForm/>
  } else {
    <h1>"Only a setter can pose a challenge."</h1>
  }
}

view PoseForm() {
  var points: PointCount = 8
  var bonus: Bonus = 2
  var ticked = List.filled_by(terms.longest_loop + 1, length => length == 4)  // by length
  var suggested_closing = in_a_month(Clock.now())
  live chosen = terms_of(@points, @ticked, @bonus)

  // allow(unchecked-edit): This only adds a challenge, and its closing time is a suggestion.
  <form
    class="card"
    key={1}
    on.submit={
      id = await Server.setting.pose(@chosen else return, form)
      router.push("/challenges/{id}")
    }
  >
    <Field label="Title" name="title" required autocomplete="off"/>
    <div class="columns" style.--column-width="10rem">
      <label>
        "Points"
        <select value={edit @points}>
          for count in terms.min_points..=terms.max_points {
            <option value={count}>"{count}"</option>
          }
        </select>
      </label>
      <label>
        "Bonus"
        <select value={edit @bonus}>
          for extra in 1..=terms.max_bonus {
            <option value={extra}>"+{extra} for a unique shape"</option>
          }
        </select>
      </label>
    </div>
    <LoopChoices points={@points} ticked={edit @ticked}/>
    <p class="alert question" class.warning={@chosen is none} role="status">
      {@chosen?.question() else "Forbid at least one loop."}
    </p>
    <label>"Note to the circle (optional)" <textarea name="note"></textarea></label>
    <div>
      <label>
        "Closing time"
        <input name="closes_at" type="datetime-local" value={@suggested_closing} required/>
      </label>
    </div>
    <p class="muted">"The points, the loops and the bonus can't be changed once it's posed."</p>
    <footer><button class="primary" disabled={@chosen is none}>"Pose it"</button></footer>
  </form>
}

view LoopChoices(points: Int, edit ticked: List<Bool>) {
  <fieldset class="loop-choices">
    <legend>"Forbidden loops"</legend>
    for length in terms.shortest_loop..=min(points, terms.longest_loop) {
      <label>
        <input type="checkbox" checked={edit @ticked[length]}/>
        "Loop of {length}"
      </label>
    }
  </fieldset>
}

// A loop that was ticked before the points were lowered may no longer fit, and is left out.
fn terms_of(points: PointCount, ticked: [Bool], bonus: Bonus) -> Terms? {
  var forbidden = List<LoopLength>()
  for length in terms.shortest_loop..=min(points, terms.longest_loop) {
    if ticked[length] { forbidden.push(length) }
  }

  if forbidden.is_empty() { none } else { Terms { points, forbidden, bonus } }
}

// Eight in the evening, 30 days from now.
fn in_a_month(now: Moment) -> Moment? {
  locale.moment_at(try locale.local_date(now + 24h * 30), try time.TimeOfDay.parse("20:00"))
}
