import test_tabs { css }
import server/scenarios
import ../share/examples { cell }
import ./draft
import ./helpers/accounts { signed_in }
import ./helpers/readings { revision, study_seen_by }
import ./helpers/teams { Team, enter_small_study, small_team }
import ./main { play }

test "a species and a trait can join an open table, and change no score" with scenarios, test_tabs {
  play(() => {
    Team { lead, ann, .. } = small_team()
    tab = lead.open_tab("/outline")
    expect not tab.is_visible("Remove Mei")
    tab.type("New species", "Ambopteryx")
    tab.type("Closest relative", "Yi")
    tab.click("Add the species")
    tab.type("New trait", "wings")
    tab.click("Add the trait")
    expect tab.is_visible("“Wings” is already in the table.")
    tab.type("New trait", "Tail fan")
    tab.click("Add the trait")

    study = study_seen_by(ann)
    expect study.candidates[0].written().pairs == "((Mei, (Yi, Ambopteryx)), (Dilong, Zuolong))"
    expect study.matrix.mark(cell("Ambopteryx", "Wings")) == :unknown
    tab.click("History")
    expect tab.texts(css(".deed"))[..2]
      == ["Team lead added the trait “Tail fan”", "Team lead added Ambopteryx, beside Yi"]
    expect tab.texts(css(".scores .badge"))[..2] == ["North: 3", "South: 4"]
  })
}

test "a researcher adds nothing, and nobody removes anything from an open table" with scenarios {
  play(() => {
    Team { lead, ann, .. } = small_team()
    for call in [Server.outline.add_trait("Tail"), Server.outline.add_species("Rex", "Yi")] {
      expect ann.send(call) fails e and e.kind is :forbidden
    }

    seen = revision(lead)
    for call in [
      Server.outline.remove_trait("Wings", seen),
      Server.outline.remove_species("Yi", seen),
    ] {
      expect lead.send(call) fails e and e.message.contains("open for review")
    }
  })
}

test "what's removed from a draft leaves the trees, and its marks don't come back"
    with scenarios, test_tabs {
  play(() => {
    lead = enter_small_study()
    tab = lead.open_tab("/outline")
    for name in ["Mei", "Crest"] {
      tab.click("Remove {name}")
      tab.click("Remove it")
    }

    expect study_seen_by(lead).candidates.map(it => it.written().pairs)
      == ["(Yi, (Dilong, Zuolong))", "(Dilong, (Yi, Zuolong))"]
    lead.send(Server.outline.add_species("Mei", "Yi"))
    lead.send(Server.outline.add_trait("Crest"))
    for restored in [cell("Mei", "Wings"), cell("Yi", "Crest")] {
      expect study_seen_by(lead).matrix.mark(restored) == :unknown
    }
  })
}

test "a table takes up to 50 species and 100 traits" with scenarios {
  play(() => {
    lead = signed_in("lead")
    headings = List.filled_by(99, i => ",Trait {i}").join("")
    rows = List.filled_by(49, i => "\nSpecies {i}" + ",?".repeat(99)).join("")
    lead.send(Server.draft.paste_table(revision(lead), headings + rows))
    lead.send(Server.outline.add_species("Mei", "Species 0"))
    lead.send(Server.outline.add_trait("Beak"))
    expect lead.send(Server.outline.add_species("Yi", "Mei")) fails e
      and e.message.contains("already has 50")
    expect lead.send(Server.outline.add_trait("Crest")) fails e
      and e.message.contains("already has 100")
  })
}

test "a new species needs a name of its own, and a relative in the table" with scenarios {
  play(() => {
    lead = enter_small_study()
    expect lead.send(Server.outline.add_species(" 'mei' ", "Yi")) fails e and e.field == "name"
    expect lead.send(Server.outline.add_species("Rex", "Tom")) fails e and e.kind is :not_found
  })
}
