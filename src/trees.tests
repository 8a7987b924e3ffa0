import server/scenarios { TestClient }
import ./account { signed_in }
import ./draft { small_sheet }
import ./main { play }
import ./overview { revision, study_seen_by }
import ./people { researcher }

const north = WrittenTree { name: "North", pairs: "((Mei, Yi), (Dilong, Zuolong))" }
const south = WrittenTree { name: "South", pairs: "((Mei, Dilong), (Yi, Zuolong))" }

// This needs 2 changes for wings, 1 for a crest and 1 for claws.
pub const east = WrittenTree { name: "East", pairs: "(Yi, (Dilong, (Mei, Zuolong)))" }

// Has the lead enter `small_study` as a draft, and returns the lead.
pub fn enter_small_study() -> TestClient {
  lead = signed_in("lead")
  lead.send(Server.draft.paste_table(revision(lead), small_sheet))
  for written in [north, south] { lead.send(Server.trees.add(written)) }
  lead
}

pub fn open_small_study() -> TestClient {
  lead = enter_small_study()
  lead.send(Server.draft.open_review(revision(lead)))
  lead
}

test "only a lead adds, edits or removes a tree" with scenarios {
  play(() => {
    (lead, ann) = (enter_small_study(), researcher("ann"))
    id = study_seen_by(ann).candidates[0].id
    expect ann.send(Server.trees.add(east)) fails e and e.kind is :forbidden
    expect ann.send(Server.trees.update(id, Edit.of(north, east))) fails e and e.kind is :forbidden
    expect ann.send(Server.trees.remove(id, Seen.of(north))) fails e and e.kind is :forbidden

    expect lead.send(Server.trees.update(id, Edit.of(north, east))) == east
    expect lead.send(Server.trees.remove(id, Seen.of(north))) fails e
      and e.code == "changed_elsewhere"
    lead.send(Server.trees.remove(id, Seen.of(east)))
    expect study_seen_by(ann).candidates.map(it => it.written()) == [south]
  })
}

test "a tree needs a table, every species and a name of its own" with scenarios {
  play(() => {
    expect signed_in("lead").send(Server.trees.add(north)) fails e
      and e.message == "Enter the table before its trees."
    lead = enter_small_study()
    expect lead.send(Server.trees.add(WrittenTree { ..east, name: "north " })) fails e
      and e.field == "name"
    expect lead.send(Server.trees.add(WrittenTree { ..east, pairs: "(Mei, Yi)" })) fails e
      and e.message == "The tree leaves out Dilong, Zuolong."
  })
}

test "an open study has from two to ten trees" with scenarios {
  play(() => {
    lead = open_small_study()
    id = study_seen_by(lead).candidates[0].id
    expect lead.send(Server.trees.remove(id, Seen.of(north))) fails e
      and e.message.contains("at least two")
    for number in 3..=10 {
      lead.send(Server.trees.add(WrittenTree { ..east, name: "{number}" }))
    }

    expect lead.send(Server.trees.add(east)) fails e and e.message.contains("up to 10")
  })
}
