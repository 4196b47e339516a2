// A member's screen, and the query behind it.
import calls { Seen }
import server/scenarios { TestClient, anonymous, move_clock, wait }
import ../share/network { drawn }
import ./account { joined, signed_in }
import ./closing { pass_closing }
import ./entries { enter, take_back }
import ./main { play }
import ./people { id_of }
import ./setting { no_squares, notice, posed_by }

fn titles(reader: TestClient, member_id: Str) -> List<Text> {
  reader.send(Server.portfolios.of_member(member_id)).lines.map(it => it.title)
}

test "only its author is sent an entry that hasn't been judged" with scenarios {
  play(() => {
    (admin, ann, bo) = (signed_in("admin"), joined("ann"), joined("bo"))
    (id, ann_id, bo_id) = (posed_by(admin), id_of(admin, "ann"), id_of(admin, "bo"))
    enter(ann, id, "1-2-3")
    expect ann.send(Server.portfolios.of_member(ann_id)).lines
        .map(it => (copy it.network, it.outcome))
      == [(drawn(8, "1-2-3"), none)]
    expect titles(bo, ann_id).is_empty() and titles(admin, ann_id).is_empty()

    // Nor is her own entry passed off to her as someone else's.
    expect titles(ann, bo_id).is_empty()

    pass_closing()
    for reader in [copy ann, copy bo, copy admin] {
      expect reader.send(Server.portfolios.of_member(ann_id)).lines.map(it => it.outcome)
        == [some(Outcome { place: 1, out_of: 1, bonus: 2, score: 4 })]
    }
  })
}

test "the latest closing time is first, and ties go by title" with scenarios {
  play(() => {
    (admin, ann) = (signed_in("admin"), joined("ann"))
    for (title, day) in [
      ("Cubes", 2),
      ("Zigzags", 3),
      ("\u{202a}Arcs", 2),
      ("Angles", 1),
      ("bows", 2),
    ] {
      posed = notice(title, closes_at: "2027-03-0{day}T18:00:00Z")
      enter(ann, admin.send(Server.setting.pose(no_squares, posed)), "1-2")
    }

    pass_closing()
    expect titles(ann, id_of(admin, "ann"))
      == ["Zigzags", "\u{202a}Arcs", "bows", "Cubes", "Angles"]
  })
}
