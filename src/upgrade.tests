// Opens what was saved before challenges had caps or patterns.
import test_tabs { css }
import server/scenarios { kill, move_clock, start, write_file }
import ../share/network { drawn }
import ./account { signed_in }
import ./closing { scores }
import ./entries { entry_of }
import ./main { play }
import ./standings
import ./workbench { verdict }

// That release wrote this folder in a scene. Ann had sealed 1–2, 2–3 in one challenge, and another
// had been judged. The zeros at the end of state.1 have been cut off.
const saved_files = embed "before_patterns/"
const open_id = "0668a13e0c93f88f9d2a0f1171fd29ab"
const judged_id = "0668a13e0cb338786725ffab113abba3"

// Its page kept this on her device, once she had ticked 3–4.
pub const saved_sketch = `{"rows":[[],[true],[false,true],[false,false,true],[false,false,false,false],[false,false,false,false,false],[false,false,false,false,false,false],[false,false,false,false,false,false,false]]}`

test "challenges, entries, results and drawings from before patterns all survive"
    with scenarios, test_tabs {
  play(() => {
    kill()
    for (name, contents) in saved_files { write_file("data/{name}", contents) }
    move_clock(1h)
    start([])

    ann = signed_in("ann")
    tab = ann.open_tab("/")
    tab.store(:local, "sketch {open_id}", saved_sketch)
    tab.click("Open the challenge")
    expect tab.texts(css(".question"))
      == ["Join up to 8 points with as many links as you can, without a loop of 4."]
    expect tab.count(css(".patterns")) == 0
    expect tab.name_of(css(".sealed svg")) == "Links 1–2, 2–3"
    expect verdict(tab) == ["3 links", "No loop of 4"]
    tab.click("Seal this one instead")
    expect entry_of(ann, open_id)?.network == drawn(8, "1-2-3-4")

    expect scores(ann, judged_id) == ["1 bo 6", "2 ann 5"]
    expect ann.send(Server.standings.of_year(none)).map(it => "{it.name} {it.score}")
      == ["bo 6", "ann 5"]
  })
}
