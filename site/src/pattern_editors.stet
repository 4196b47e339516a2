// Where a setter draws a challenge's forbidden patterns.
import editing { Draft }
import icons { Icon }
import ../../share/network { Network }
import ../../share/terms { letter, Pattern }
import ./drawing { Drawing }
import ./pair_grid { PairGrid }

// A sketch is a pattern in the form for posing. Its letter changes when an earlier one is removed,
// but its id doesn't. Devices keep an unposed challenge under this type's name and this file's.
pub data Sketch { key id: Int, pattern: Pattern }

pub view PatternEditors(edit sketches: Draft<List<Sketch>>) {
  fn add() {
    @sketches.push(Draft.of(Sketch {
      id: Random.below(1 << 50),
      pattern: Network.unlinked(terms.pattern_points),
    }))
  }

  <fieldset class="stack pattern-editors" tabindex="-1">
    <legend>"Forbidden patterns"</legend>
    for i, sketch in @sketches {
      <PatternEditor
        name="Pattern {letter(i)}"
        pattern={sketch.pattern.value() else panic("ticking keeps its six points")}
        on.change={@sketches[i].pattern.set(value)}
        on.remove={_ = @sketches.remove(i)}
      />
    }
    if @sketches.size < terms.max_patterns {
      <div class="row">
        <button type="button" on.click={add()}><Icon name={icons.plus}/>"Add a pattern"</button>
      </div>
    }
  </fieldset>
}

view PatternEditor(name: Text, pattern: Pattern, on.change: Pattern, on.remove) {
  fn toggle(pair: (Int, Int)) {
    var next: Network = copy pattern
    next.toggle(pair.0, pair.1)
    on.change(next)
  }

  <div class="pattern-editor">
    <PairGrid network={pattern} name={name} on.toggle={toggle(value)}/>
    <div class="stack">
      <div class="paper"><Drawing network={pattern} arrangement={:circle}/></div>
      <button type="button" class="ghost small" on.click={on.remove()}>
        <Icon name={icons.trash_2}/>"Remove {name}"
      </button>
    </div>
  </div>
}
