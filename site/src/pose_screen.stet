// Where a setter poses a challenge.
import drafts
import editing { Draft }
import locale
import router
import time
import ../../share/flaws
import ../../share/terms { Bonus, LoopLength, PointCount, Terms }
import ../../src/account
import ../../src/challenges { Notice }
import ../../src/setting
import ./layout { Field, Shell }
import ./pattern_editors { PatternEditors, Sketch }
import ./pattern_list { PatternList }

view PoseScreen() at "/pose" in Shell {
  live is_staff = await Server.account.is_staff()

  <title>"Pose a challenge"</title>
  if @is_staff {
    <h1>"Pose a challenge"</h1>
    <PoseForm/>
  } else {
    <h1>"Only a setter can pose a challenge."</h1>
  }
}

// What the form holds, which may not yet be fit to pose. Devices keep it under these fields' names.
data Choices { notice: Notice, rules: Rules }

data Rules {
  points: PointCount = 8,
  bonus: Bonus = 2,
  loops: List<LoopLength> = [4],
  cap: Int? = none,
  sketches: List<Sketch> = [],
}

view PoseForm() {
  var suggested_closing = in_a_month(Clock.now())
  var draft = Draft<Choices>.blank().preset((edit new) => {
    if @suggested_closing is some(moment) { new.notice.closes_at.set(moment) }
  })

  live rules = @draft.rules.value() else panic("each field offers only what fits its type")
  live readiness = readiness_of(@rules)

  // Reading the whole form first gets a missing title or closing time marked at its field.
  fn pose(chosen: Terms, choices: Choices) -> Text {
    await Server.setting.pose(chosen, choices.notice)
  }

  <form
    class="card"
    edits={edit @draft}
    key={1}
    on.submit={
      :ready(chosen) = @readiness else return
      id = await pose(chosen, form)
      form.reset()
      router.push("/challenges/{id}")
    }
  >
    <drafts.Autosave name="challenge"/>
    <Field label="Title" value={edit @draft.notice.title} required autocomplete="off"/>
    <div class="columns" style.--column-width="10rem">
      <label>
        "Points"
        <select value={edit @draft.rules.points}>
          for count in terms.min_points..=terms.max_points {
            <option value={count}>"{count}"</option>
          }
        </select>
      </label>
      <label>
        "Bonus"
        <select value={edit @draft.rules.bonus}>
          for extra in 1..=terms.max_bonus {
            <option value={extra}>"+{extra} for a unique shape"</option>
          }
        </select>
      </label>
    </div>
    <fieldset class="loop-choices">
      <legend>"Forbidden loops"</legend>
      for length in terms.shortest_loop..=min(@rules.points, terms.longest_loop) {
        <label>
          <input type="checkbox" value={length} checked={edit @draft.rules.loops}/>
          "Loop of {length}"
        </label>
      }
    </fieldset>
    <label>
      "Cap on the links at a point"
      <select class="cap" value={edit @draft.rules.cap}>
        <option value="">"No cap"</option>

        // A cap that was chosen before the points were lowered stays, for the setter to change.
        for cap in flaws.lowest_cap..=max(flaws.highest_cap(@rules.points), @rules.cap else 0) {
          <option value={cap}>"At most {cap}"</option>
        }
      </select>
    </label>
    <PatternEditors sketches={edit @draft.rules.sketches}/>
    <p class="alert question" class.warning={@readiness is :to_change(_)} role="status">
      match @readiness {
        :ready(chosen) => "{chosen.question()}"
        :to_change(advice) => "{advice}"
      }
    </p>
    if @readiness is :ready(chosen) { <PatternList patterns={chosen.patterns}/> }
    <label>
      "Note to the circle (optional)" <textarea value={edit @draft.notice.note}></textarea>
    </label>
    <Field
      label="Closing time"
      type="datetime-local"
      value={edit @draft.notice.closes_at}
      required
    />
    <p class="muted">"The points, the rules and the bonus can't be changed once it's posed."</p>
    <footer>
      <button class="primary" disabled={@readiness is :to_change(_)}>"Pose it"</button>
    </footer>
  </form>
}

type Readiness = ready(Terms) | to_change(advice: Text)

// A loop that was ticked before the points were lowered may no longer fit, and is left out.
fn readiness_of(rules: Rules) -> Readiness {
  Rules { points, bonus, loops, cap, sketches } = rules
  forbidden = loops.filter(length => length <= points).sorted()
  if forbidden.is_empty() and cap is none and sketches.is_empty() {
    return :to_change("Forbid a loop, set a cap or draw a pattern.")
  }

  chosen = Terms { points, forbidden, bonus, cap, patterns: sketches.map(it => it.pattern) }
  if flaws.find(chosen) is some(flaw) { :to_change(flaw.message(points)) } else { :ready(chosen) }
}

// Eight in the evening, 30 days from now.
fn in_a_month(now: Moment) -> Moment? {
  locale.moment_at(try locale.local_date(now + 24h * 30), try time.TimeOfDay.parse("20:00"))
}
