// Writing a correction of many marks.
import test_tabs { BrowserTab, css }
import server/scenarios { TestClient, becomes_true, wait }
import ../share/examples { cell, together }
import ../share/review { Change }
import ./corrections
import ./helpers/proposals { accept_as, addition, approve, approved, carry, paste_row, proposed }
import ./helpers/readings { details, scores, scores_after, study_seen_by }
import ./helpers/sample_changes { claw, foot, groove, mei_first, tail, the_pair }
import ./helpers/teams { Team, enter_small_study, propose_three, sample_team }
import ./main { play }
import ./outline
import ./reviewing

with scenarios, test_tabs

fn form_for(author: TestClient, species: Str) -> BrowserTab {
  author.open_tab("/corrections/new?species={species}")
}

fn set(tab: BrowserTab, changes: [Change]) {
  for change in changes { tab.click("{change.cell.trait_name}: {change.to.name}") }
}

fn has_set(tab: BrowserTab, changes: [Change]) -> Bool {
  tab.is_visible("{changes.size.with_noun("mark", "marks")} would change")
    and changes.all(it => tab.is_checked("{it.cell.trait_name}: {it.to.name}"))
}

fn count_proposed(reader: TestClient) -> Int { reader.send(Server.corrections.list()).size }

test "a researcher sets a species' marks, and sees the count and the scores as they go" {
  set_time_limit(2m)
  play(() => {
    Team { ann, .. } = sample_team()
    tab = ann.open_tab("/")
    if each(true, false) {
      tab.type("Species to correct", "Anchiornis")
      tab.click("Correct its marks")
    } else {
      tab.click("Anchiornis, Short tail: absent")
      tab.click("Correct several of its marks")
    }

    expect tab.count(css("input[type=radio]:checked")) == 12 and has_set(tab, [])
    set(tab, [foot()])
    expect has_set(tab, [foot()]) and tab.is_visible("Two reviewers.")
    expect tab.texts(css(".shift")) == ["stays 20", "22 → 21", "21 → 20"]
    expect tab.count(css(".effect .badge")) == 2

    set(tab, [groove(), claw(), Change { ..groove(), to: :unknown }])
    expect has_set(tab, the_pair()) and tab.is_visible("One reviewer.")
    expect tab.texts(css(".shift")) == ["stays 20", "stays 22", "stays 21"]
    tab.click("Show unchanged marks")
    expect tab.texts(css(".entries td .mark-label")) == ["present", "unknown"]

    tab.type("Specimen", "LPM B00169")
    tab.type("What it shows (optional)", "Both feet are whole.")
    tab.click("Propose")
    expect tab.address() == "/corrections/1" and tab.is_visible("Both feet are whole.")
    expect details(ann, 1).summary.topic == :marks(together(the_pair()), "LPM B00169")
  })
}

test "one mark makes the same correction from its own dialog as from the form" {
  set_time_limit(2m)
  play(() => {
    Team { ann, bo, .. } = sample_team()
    (dialog, form) = (ann.open_tab("/"), form_for(ann, "Anchiornis"))
    dialog.click("Anchiornis, Sickle claw on second toe: unknown")
    set(form, [claw()])
    for tab in [dialog, form] {
      expect tab.texts(css(".shift")) == ["stays 20", "22 → 23", "21 → 22"]
      tab.type("Specimen", " LPM B00169 ")
      tab.click("Propose")
    }

    for (number, other) in [(1, 2), (2, 1)] {
      page = details(bo, number)
      expect page.summary.topic == :marks(together([claw()]), "LPM B00169")
      expect scores_after(bo, number) == [20, 23, 22] and page.effect?.reviewers_needed() == 1
      expect page.would_supersede.map(it => it.number) == [other]
    }

    carry(2, [bo])
    loser = bo.open_tab("/corrections/1")
    expect loser.is_visible("Superseded")
    loser.click("correction 2")
    expect loser.address() == "/corrections/2"
  })
}

test "the form is refused with nothing changed, or with no specimen" {
  set_time_limit(2m)
  play(() => {
    Team { ann, .. } = sample_team()
    tab = form_for(ann, "Anchiornis")
    tab.type("Specimen", "LPM B00169")
    tab.click("Propose")
    expect tab.is_visible("That would change nothing. Set a new mark first.")
    set(tab, the_pair())
    tab.type("Specimen", " ")
    tab.click("Propose")
    expect tab.is_visible("Cite a specimen, in up to 80 characters.")
    expect count_proposed(ann) == 0 and has_set(tab, the_pair())
  })
}

test "there's no form for a draft, or for a species that isn't in the table" {
  set_time_limit(2m)
  play(() => {
    (reader, species) = if each(true, false) {
      (enter_small_study(), "Mei")
    } else {
      (sample_team().ann, "Rex")
    }

    expect form_for(reader, species).is_visible("That species isn't open for review.")
    expect reader.open_tab("/").is_visible("Correct its marks") == (species == "Rex")
  })
}

test "an author is stopped once by a mark that they would change, whether or not it's been drawn" {
  set_time_limit(2m)
  play(() => {
    Team { ann, bo, cy, .. } = sample_team()
    rival = approved(cy, [Change { ..claw(), to: :absent }], [bo])
    tab = form_for(ann, "Anchiornis")
    set(tab, the_pair())
    tab.type("Specimen", "LPM B00169")
    accept_as(bo, approved(cy, [groove()], [bo]))
    if each(true, false) {
      accept_as(bo, rival)
      expect becomes_true(15s, () => tab.is_visible("21 → 20"))
      tab.click("Propose")
    } else {
      tab.set_network(:late_request(2s))
      tab.click("Propose")
      accept_as(bo, rival)
      wait(15s)
      tab.set_network(:ok)
    }

    expect scores(ann) == [21, 23, 22] and count_proposed(ann) == 2
    expect tab.texts(css(".stopped li")) == ["Sickle claw on second toe is now absent."]
    expect has_set(tab, the_pair()) and tab.value("Specimen") == "LPM B00169"

    tab.click("Propose")
    expect details(ann, 3).summary.topic
      == :marks(together([foot(), Change { ..claw(), from: :absent }]), "LPM B00169")
    expect scores_after(ann, 3) == [20, 23, 22]
  })
}

test "other changes don't stop an author, and aren't undone by them" {
  set_time_limit(2m)
  play(() => {
    Team { lead, ann, bo, cy, .. } = sample_team()
    tab = form_for(ann, "Anchiornis")
    set(tab, [foot(), claw(), groove(), Change { ..groove(), to: :unknown }])
    tab.type("Specimen", "LPM B00169")
    accept_as(bo, approved(cy, [groove()], [bo]))
    lead.send(Server.outline.add_trait("Horns"))
    wait(each(0s, 15s))
    tab.click("Propose")
    expect details(ann, 2).summary.topic == :marks(together(the_pair()), "LPM B00169")
  })
}

test "an author is told if the table has come to agree with one of their marks" {
  set_time_limit(2m)
  play(() => {
    Team { ann, bo, cy, .. } = sample_team()
    tab = form_for(ann, "Anchiornis")
    set(tab, the_pair())
    tab.type("Specimen", "LPM B00169")
    accept_as(bo, approved(cy, [claw()], [bo]))
    tab.click("Propose")
    expect tab.texts(css(".stopped li")) == ["Sickle claw on second toe is now present."]
    tab.click("Propose")
    expect details(ann, 2).summary.topic == :marks(together([foot()]), "LPM B00169")
  })
}

test "a species or a trait can have a name that means something else in an address or in JSON" {
  set_time_limit(2m)
  play(() => {
    Team { lead, ann, .. } = sample_team()
    species = each("..", "cf. Yi & Mei #2 + 5%/?")
    traits: List<Text> = ["__proto__", "12", "3"]
    lead.send(Server.outline.add_species(species, "Mei"))
    for name in traits { lead.send(Server.outline.add_trait(name)) }
    tab = ann.open_tab("/")
    tab.type("Species to correct", species)
    tab.click("Correct its marks")
    for name in traits { tab.click("{name}: present") }
    tab.type("Specimen", "LPM B00169")
    tab.click("Propose")
    expect tab.texts(css("h1")) == ["{species}: 3 marks"]
    expect tab.texts(css(".marks-table a")) == traits
  })
}

test "an author is asked before a link loses their entries" {
  set_time_limit(2m)
  play(() => {
    tab = form_for(sample_team().ann, "Anchiornis")
    set(tab, the_pair())
    tab.click("Trees")
    expect has_set(tab, the_pair())
    tab.click("Cancel")
    expect tab.address() == "/"
  })
}

// The page puts back some of what was typed by itself, which mustn't get out of step with the form.
test "once its author has chosen to leave, the form starts afresh" {
  set_time_limit(2m)
  play(() => {
    Team { ann, .. } = sample_team()
    tab = form_for(ann, "Anchiornis")
    tab.set_allowed(:dialogs, true)
    set(tab, the_pair())
    match each(0..3) {
      0 => tab.reload()
      1 => {
        tab.click("Trees")
        tab.back()
      }
      else => tab.visit("/corrections/new?species=Mei")
    }

    expect has_set(tab, []) and not tab.is_checked("Long feathers on the foot: absent")
  })
}

// ## Pasting

test "a paste fills the form and skips its gaps, and a faulty one leaves the form as it was" {
  set_time_limit(2m)
  play(() => {
    Team { ann, .. } = sample_team()
    tab = form_for(ann, "Anchiornis")
    headings = `Species,Short tail,"Short, deep skull",sickle_claw on second toe,Vaned wing feathers,Serrated teeth`
    paste_row(tab, "{headings}\nanchiornis,1,0,1,?,")
    tally = "In that paste, 2 cells differ from the table, 1 agrees with it, and 2 were skipped."
    shifts: List<Text> = ["20 → 21", "22 → 24", "21 → 23"]
    expect tab.is_visible(tally) and has_set(tab, [tail(), claw()])
    expect tab.texts(css(".shift")) == shifts and tab.is_checked("Vaned wing feathers: present")

    vanes = Change { cell: cell("Anchiornis", "Vaned wing feathers"), from: :present, to: :unknown }
    set(tab, [vanes])
    for (text, refusal) in [
      ("Species,Short tail\nMei,1", "That row is for “Mei”, and not Anchiornis."),
      ("Species,Short tail,Horns\nAnchiornis,0,1", "“Horns” isn't a trait in the table."),
      ("Species,Short tail,short_tail\nAnchiornis,0,0", "“Short tail” is in the headings twice."),
      (
        "Species,Short tail,Serrated teeth\nAnchiornis,0,-",
        "Anchiornis has “-” for Serrated teeth. Use 1, 0 or ?.",
      ),
    ] {
      paste_row(tab, text)
      expect tab.is_visible(refusal)
      tab.click(css("dialog button", text: "Cancel"))
      expect tab.is_visible(tally) and has_set(tab, [vanes, claw(), tail()])
      expect tab.texts(css(".shift")) == shifts
    }

    expect count_proposed(ann) == 0
  })
}

test "a new species is scored by one paste, one approval and one acceptance" {
  set_time_limit(2m)
  play(() => {
    Team { lead, ann, bo, .. } = sample_team()
    lead.send(Server.outline.add_species("Yi", "Epidexipteryx"))
    traits = study_seen_by(ann).matrix.traits
    tab = form_for(ann, "Yi")
    headings = traits.map(name => "\"{name}\"").join(",")
    paste_row(tab, "Species,{headings}\nYi,0,0,?,?,1,0,?,1,?,1,1,0")
    tab.type("Specimen", "STM 31-2")
    tab.click("Propose")

    tab.visit("/corrections")
    expect tab.texts(css(".subject > *")) == ["Yi: 8 marks", "No. 1 · STM 31-2"]
    for (typed, rows) in [("sickle", 0), ("breastbone", 1)] {
      tab.type(css("input[type=search]"), typed)
      expect becomes_true(5s, () => tab.count(css(".row-link")) == rows)
    }

    approve(bo, 1)
    accept_as(bo, 1)
    matrix = study_seen_by(ann).matrix
    expect scores(ann) == [22, 24, 23]
    expect traits.map(name => matrix.mark(cell("Yi", name)).code).join("") == "00??10?1?110"
  })
}

// ## Proposing again

test "a superseded correction's author starts again from the marks that still differ" {
  set_time_limit(2m)
  play(() => {
    team = sample_team()
    propose_three(team)
    approve(team.bo, 3)
    accept_as(team.bo, 3)
    for other in [team.lead, team.bo, team.cy] {
      page = other.open_tab("/corrections/1")
      expect page.is_visible("Superseded") and not page.is_visible("Propose again")
      page.visit("/corrections/1/again")
      expect page.is_visible("You can't propose that again.")
    }

    tab = team.ann.open_tab("/corrections/1")
    tab.click("Propose again")
    expect has_set(tab, the_pair()) and tab.is_checked("Groove along the lower jaw: present")
    expect tab.texts(css(".again li"))
      == ["Sickle claw on second toe has since changed from unknown to absent."]
    expect tab.texts(css("tr:has(.badge) .changed")) == ["Sickle claw on second toe"]
    expect tab.count(css(".entries .badge")) == 1

    tab.click("Propose")
    expect tab.address() == "/corrections/4" and tab.is_visible("0 of 1 approval")
    expect details(team.ann, 4).summary.topic
      == :marks(together([foot(), Change { ..claw(), from: :absent }]), "LPM B00169")
    expect scores_after(team.ann, 4) == [20, 23, 22]
    expect details(team.ann, 1).summary.status == :superseded
  })
}

test "a withdrawn or declined correction comes back with its specimen and its reasoning" {
  set_time_limit(2m)
  play(() => {
    Team { lead, ann, .. } = sample_team()
    reasoning = "The foot is whole.\nIt has scales."
    _ = ann.send(Server.reviewing.propose_marks(together([foot()]), "BMNHC PH828", reasoning))
    if each(true, false) {
      ann.send(Server.reviewing.withdraw(1))
    } else {
      lead.send(Server.reviewing.decline(1, "That's a cast."))
    }

    tab = ann.open_tab("/corrections/1")
    tab.click("Propose again")
    expect has_set(tab, [foot()]) and tab.count(css(".again li")) == 0
    expect tab.value("Specimen") == "BMNHC PH828"
    tab.click("Propose")
    expect details(ann, 2).summary.topic == details(ann, 1).summary.topic
    expect details(ann, 2).reasoning == reasoning
  })
}

test "nothing else is offered again" {
  play(() => {
    Team { lead, bo, .. } = sample_team()
    (open, accepted) = (proposed(lead, [foot()]), approved(lead, [claw()], [bo]))
    accept_as(bo, accepted)
    tree = lead.send(addition(mei_first))
    lead.send(Server.reviewing.withdraw(tree))
    for number in [open, accepted, tree] { expect not details(lead, number).may_propose_again }
  })
}
