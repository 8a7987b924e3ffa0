import test_tabs { css }
import server/scenarios { becomes_true }
import ../share/examples { east, north, south }
import ./corrections
import ./draft
import ./helpers/accounts { invited, researcher, signed_in }
import ./helpers/proposals { accept_as, addition, approved, carry, removal, renaming }
import ./helpers/readings { revision, study_seen_by }
import ./helpers/sample_changes { foot }
import ./helpers/teams { Team, enter_small_study, sample_draft, sample_team, small_team }
import ./main { play }
import ./outline

test "only a lead adds, edits or removes a tree" with scenarios {
  play(() => {
    (lead, ann) = (enter_small_study(), researcher("ann"))
    id = study_seen_by(ann).candidates[0].id
    expect ann.send(Server.trees.add(east)) fails e and e.kind is :forbidden
    expect ann.send(Server.trees.update(id, Edit.of(north, east))) fails e and e.kind is :forbidden
    expect ann.send(Server.trees.remove(id, Seen.of(north))) fails e and e.kind is :forbidden

    expect lead.send(Server.trees.update(id, Edit.of(north, east))) == east
    expect lead.send(Server.trees.remove(id, Seen.of(north))) fails e
      and e.code == "changed_elsewhere"
    lead.send(Server.trees.remove(id, Seen.of(east)))
    expect study_seen_by(ann).candidates.map(it => it.written()) == [south]
  })
}

test "a tree needs a table, every species and a name of its own" with scenarios {
  play(() => {
    expect signed_in("lead").send(Server.trees.add(north)) fails e
      and e.message == "Enter the table before its trees."
    lead = enter_small_study()
    expect lead.send(Server.trees.add(WrittenTree { ..east, name: "north " })) fails e
      and e.field == "name"
    expect lead.send(Server.trees.add(WrittenTree { ..east, pairs: "(Mei, Yi)" })) fails e
      and e.message == "The tree leaves out Dilong, Zuolong."
  })
}

test "a draft's tree can't be renamed to its rival's name, but can respell its own" with scenarios {
  play(() => {
    lead = sample_draft()
    second = study_seen_by(lead).candidates[1]
    was = second.written()
    taken = WrittenTree { ..was, name: "anchiornis_as a Troodontid" }
    expect lead.send(Server.trees.update(second.id, Edit.of(was, taken))) fails e
      and e.message == "Another tree already has that name."
      and e.field == "name"
    expect study_seen_by(lead).candidates[1] == second

    own = WrittenTree { ..was, name: "Anchiornis as an Early Bird" }
    expect lead.send(Server.trees.update(second.id, Edit.of(was, own))) == own
  })
}

test "a draft has up to ten trees" with scenarios {
  play(() => {
    lead = enter_small_study()
    for number in 3..=10 {
      lead.send(Server.trees.add(WrittenTree { ..east, name: "{number}" }))
    }

    expect lead.send(Server.trees.add(east)) fails e and e.message.contains("up to 10")
  })
}

test "an open study has from two to ten trees, both on proposing and on accepting" with scenarios {
  play(() => {
    Team { lead, ann, bo, .. } = small_team()
    expect lead.send(removal(lead, 0)) fails e and e.message.contains("two trees must be left")
    late = lead.send(addition(east))
    for number in 3..=10 {
      carry(lead.send(addition(WrittenTree { ..east, name: "{number}" })), [ann, bo])
    }

    expect lead.send(addition(east)) fails e and e.message.contains("up to 10")
    expect carry(late, [ann, bo]) fails e and e.message.contains("up to 10")
    carry(lead.send(removal(lead, 0)), [ann, bo])
    accept_as(ann, late)
  })
}

test "a draft's trees are changed directly, and an open study's only by a proposal" with scenarios {
  play(() => {
    lead = enter_small_study()
    lead.send(Server.trees.add(east))
    for call in [
      addition(WrittenTree { ..east, name: "West" }),
      renaming(lead, 0, "West"),
      removal(lead, 0),
    ] {
      expect lead.send(call) fails e and e.message.contains("still a draft")
    }

    lead.send(Server.draft.open_review(revision(lead)))
    (id, west) = (study_seen_by(lead).candidates[0].id, WrittenTree { ..north, name: "West" })
    refusal = "The table is open for review, so its trees change only by a proposal."
    expect lead.send(Server.trees.add(west)) fails e and e.message == refusal
    expect lead.send(Server.trees.update(id, Edit.of(north, west))) fails e and e.message == refusal
    expect lead.send(Server.trees.remove(id, Seen.of(north))) fails e and e.message == refusal
  })
}

test "a lead can't hide a rival tree while their correction is accepted" with scenarios {
  play(() => {
    Team { lead, ann, .. } = sample_team()
    (number, rival) = (approved(lead, [foot()], [ann]), study_seen_by(lead).candidates[2])
    expect lead.send(Server.trees.remove(rival.id, Seen.of(rival.written()))) fails e
      and e.kind is :forbidden
    expect accept_as(ann, number) fails e and e.message.contains("two reviewers")
  })
}

// ## Through the page

test "each tree is drawn with its score, and the traits' counts add up to that"
    with scenarios, test_tabs {
  play(() => {
    expect signed_in("lead").open_tab("/trees").is_visible("There are no trees yet")
    _ = enter_small_study()
    tab = researcher("ann").open_tab("/trees")
    expect tab.texts(css(".score")) == ["3 changes", "4 changes"]
    expect tab.texts(css(".leading h2")) == ["North"]
    expect tab.texts(css(".cladogram li"))
      == ["Mei", "Yi", "Dilong", "Zuolong", "Mei", "Dilong", "Yi", "Zuolong"]
    expect tab.texts(css("tbody td")).join(" ") == "Wings 1 2 1 Crest 1 1 0 Claws 1 1 0 Beak 0 0 0"
    expect tab.texts(css("tbody .badge")) == ["1"]
    expect tab.count(css(".change")) == 0
    expect not tab.is_visible("Add a tree") and not tab.is_visible("Edit North")
  })
}

test "tracing a trait marks each branch where it changes" with scenarios, test_tabs {
  play(() => {
    tab = enter_small_study().open_tab("/trees")
    tab.type("Trace a trait", "Wings")
    expect tab.texts(css("article p")) == ["1 change for this trait", "2 changes for this trait"]
    expect tab.texts(css(".change")) == ["+", "+", "+"]

    // On North, wings arise between the rows of Mei and Yi, which are the top two of four.
    expect tab.attribute(css(".leading .change circle"), "cy")?.strip_suffix("%")?.to_float()
      == 25.0

    tab.type("Trace a trait", "Beak")
    expect tab.count(css(".change")) == 0
    expect tab.texts(css(".leading .sr-only")) == ["absent", "absent", "absent", "unknown"]
  })
}

test "the lead sees a tree as they type it, and then edits and removes it"
    with scenarios, test_tabs {
  play(() => {
    tab = enter_small_study().open_tab("/trees")
    tab.click("Add a tree")
    tab.type("Name", "East")
    tab.type("Nested pairs", "(Yi, (Dilong, Mei))")
    expect tab.texts(css(".preview")) == ["The tree leaves out Zuolong."]
    tab.type("Nested pairs", east.pairs)
    expect tab.texts(css(".preview .score")) == ["4 changes"]
    tab.click("Save the tree")

    tab.click("Edit East")
    tab.type("Nested pairs", "(zuolong,(dilong,(mei,yi)));")
    tab.click("Save the tree")
    expect tab.texts(css(".score")) == ["3 changes", "4 changes", "3 changes"]
    expect tab.texts(css("article .badge"))
      == ["Tied for the lead", "1 behind", "Tied for the lead"]

    tab.click("Remove North")
    tab.click("Remove it")
    expect tab.texts(css("article h2")) == ["South", "East"]
  })
}

test "once review is open, the same buttons propose a change and make none"
    with scenarios, test_tabs {
  set_time_limit(2m)
  play(() => {
    Team { lead, ann, bo, .. } = small_team()
    tab = lead.open_tab("/trees")
    tab.click("Propose a tree")
    tab.type("Name", "East")
    tab.type("Nested pairs", east.pairs)
    tab.type("Reason", " ")
    tab.click("Propose")
    expect tab.is_visible("Give a reason.")
    tab.type("Reason", "It's in the new paper.")
    tab.click("Propose")
    expect tab.address() == "/corrections/1" and tab.is_visible("It's in the new paper.")
    carry(1, [ann, bo])

    tab.visit("/trees")
    tab.click("Edit South")
    tab.type("Reason", "That's what the paper calls it.")
    tab.click("Propose")
    expect tab.has_text(css("dialog"), "That would change nothing.")
    tab.type("Name", "Southern")
    tab.click("Propose")
    expect tab.is_visible("Rename this tree to “Southern”")

    tab.click("Trees")
    tab.click("Remove North")
    expect tab.value("Reason") == ""
    tab.type("Reason", "Nobody argues for it.")
    tab.click("Propose")
    expect tab.address() == "/corrections/3" and tab.is_visible("Remove this tree")

    tab.click("Trees")
    expect tab.texts(css("article h2")) == ["North", "South", "East"]
    tab.click("Edit South")
    expect tab.value("Name") == "South" and tab.value("Reason") == ""
  })
}

test "a lead is stopped once if the tree changes while they write their proposal"
    with scenarios, test_tabs {
  set_time_limit(2m)
  play(() => {
    Team { lead, ann, bo, .. } = small_team()
    carry(lead.send(addition(east)), [ann, bo])
    (other, _) = invited("di", :lead)
    tab = lead.open_tab("/trees")
    is_removing = each(true, false)
    tab.click(if is_removing { "Remove South" } else { "Edit South" })
    if not is_removing { tab.type("Name", "Southern") }
    tab.type("Reason", "See the paper.")
    other.send(Server.outline.add_species("Rex", "Yi"))
    expect becomes_true(15s, () => tab.has_text(css("main"), "Rex"))
    tab.click("Propose")
    expect ann.send(Server.corrections.list()).size == 1
    tab.click("Propose")
    expect tab.address() == "/corrections/2"
    carry(2, [ann, bo])
    expect study_seen_by(ann).candidates.map(it => it.name)
      == if is_removing { ["North", "East"] } else { ["North", "Southern", "East"] }
  })
}
