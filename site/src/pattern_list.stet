// The drawings that go with a challenge's question, wherever that's shown.
import ../../share/terms { letter, Pattern }
import ./drawing { PatternDrawing }

pub view PatternList(patterns: [Pattern]) {
  if patterns.is_empty() { return }

  <div class="patterns">
    for position, pattern in patterns key position {
      <figure>
        <figcaption>"Pattern {letter(position)}"</figcaption>
        <PatternDrawing pattern={pattern}/>
      </figure>
    }
    <small class="muted">
      "A pattern is forbidden on any of your points, even with other links among them."
    </small>
  </div>
}
