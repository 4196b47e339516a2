// Opens what earlier releases saved.
import test_tabs { css }
import server/scenarios { kill, move_clock, start, write_file }
import ../share/network { drawn }
import ./account { signed_in }
import ./closing { scores }
import ./entries { entry_of }
import ./main { play }
import ./standings { scores_in }
import ./workbench { verdict }

// Each folder in earlier_data/ is what a release wrote in a scene, less the zeros at the end of
// state.1.
//
// Before caps and patterns, Ann had sealed 1–2, 2–3 in one challenge, and another had been judged.
const before_patterns = embed "earlier_data/before_patterns/"
const open_id = "0668a13e0c93f88f9d2a0f1171fd29ab"
const judged_id = "0668a13e0cb338786725ffab113abba3"

// That release's page kept this on her device, once she had ticked 3–4.
pub const saved_drawing = `{"rows":[[],[true],[false,true],[false,false,true],[false,false,false,false],[false,false,false,false,false],[false,false,false,false,false,false],[false,false,false,false,false,false,false]]}`

// While blank names were accepted, Sam, a setter named U+202E, posed a challenge titled U+202E.
// Ann, named U+200E, won it with 1–2, 2–3. Bo, Cy and Di have other blank names, and one link each.
// Sam's second challenge is titled U+200E, and is open until April 1.
const blank_names = embed "earlier_data/blank_names/"

pub type EarlierData = before_patterns | blank_names

// Plays a scene on a server that has started on that folder, a little after it was written.
pub fn play_on(earlier: EarlierData, scene: fn()) {
  (files, age) = match earlier {
    :before_patterns => (before_patterns, 1h)
    :blank_names => (blank_names, 10h)
  }

  play(() => {
    kill()
    for (name, contents) in files { write_file("data/{name}", contents) }
    move_clock(age)
    start([])
    scene()
  })
}

test "challenges, entries, results and drawings from before patterns all survive"
    with scenarios, test_tabs {
  play_on(:before_patterns, () => {
    ann = signed_in("ann")
    tab = ann.open_tab("/")
    tab.store(:local, "sketch {open_id}", saved_drawing)
    tab.click("Open the challenge")
    expect tab.texts(css(".question"))
      == ["Join up to 8 points with as many links as you can, without a loop of 4."]
    expect tab.count(css(".patterns")) == 0
    expect tab.name_of(css(".sealed svg")) == "Links 1–2, 2–3"
    expect verdict(tab) == ["3 links", "No loop of 4"]
    tab.click("Seal this one instead")
    expect entry_of(ann, open_id)?.network == drawn(8, "1-2-3-4")

    expect scores(ann, judged_id) == ["1 bo 6", "2 ann 5"]
    expect scores_in(ann, none) == ["bo 6", "ann 5"]
  })
}

// An earlier release's page kept this on a setter's device. It spells out the names of the form's
// fields and of the type `pattern_editors.Sketch`, so renaming one of those would lose their work.
const unposed_challenge: Str = embed "earlier_data/unposed_challenge.json"

test "an unposed challenge that an earlier release left comes back with its pattern"
    with scenarios, test_tabs {
  play(() => {
    tab = signed_in("admin").open_tab("/")
    tab.store(:unsent, "stet-draft/29b993a8-2274-49a1-8758-e9957e22676c", unposed_challenge)
    tab.visit("/pose")
    expect tab.value("Title") == "Next month"
    expect tab.name_of(css(".patterns svg")) == "Links 1–2, 2–6"
  })
}
