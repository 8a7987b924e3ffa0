// Writing a correction of many marks.
import test_tabs { BrowserTab, css }
import server/scenarios { TestClient, becomes_true, wait }
import ../share/mark_changes { together }
import ../share/review { Change }
import ./accepting { accept_as, approved, details, scores }
import ./main { play }
import ./many_marks { scores_after }
import ./sample { Team, claw, foot, groove, sample_team, the_pair }
import ./trees { enter_small_study }
import ./corrections
import ./outline

with scenarios, test_tabs

fn form_for(author: TestClient, species: Str) -> BrowserTab {
  author.open_tab("/corrections/new?species={species}")
}

fn set(tab: BrowserTab, changes: [Change]) {
  for change in changes { tab.click("{change.cell.trait_name}: {change.to.name}") }
}

fn has_set(tab: BrowserTab, changes: [Change]) -> Bool {
  tab.is_visible("{changes.size.with_noun("mark", "marks")} would change")
    and changes.all(it => tab.is_checked("{it.cell.trait_name}: {it.to.name}"))
}

fn count_proposed(reader: TestClient) -> Int { reader.send(Server.corrections.list()).size }

test "a researcher sets a species' marks, and sees the count and the scores as they go" {
  set_time_limit(2m)
  play(() => {
    Team { ann, .. } = sample_team()
    tab = ann.open_tab("/")
    if each(true, false) {
      tab.type("Species to correct", "Anchiornis")
      tab.click("Correct its marks")
    } else {
      tab.click("Anchiornis, Short tail: absent")
      tab.click("Correct several of its marks")
    }

    expect tab.count(css("input[type=radio]:checked")) == 12 and has_set(tab, [])
    set(tab, [foot()])
    expect has_set(tab, [foot()]) and tab.is_visible("Two reviewers.")
    expect tab.texts(css(".shift")) == ["stays 20", "22 → 21", "21 → 20"]
    expect tab.count(css(".effect .badge")) == 2

    set(tab, [groove(), claw(), Change { ..groove(), to: :unknown }])
    expect has_set(tab, the_pair()) and tab.is_visible("One reviewer.")
    expect tab.texts(css(".shift")) == ["stays 20", "stays 22", "stays 21"]
    tab.click("Show unchanged marks")
    expect tab.texts(css(".entries td .mark-label")) == ["present", "unknown"]

    tab.type("Specimen", "LPM B00169")
    tab.type("What it shows (optional)", "Both feet are whole.")
    tab.click("Propose")
    expect tab.address() == "/corrections/1" and tab.is_visible("Both feet are whole.")
    expect details(ann, 1).summary.topic == :marks(together(the_pair()), "LPM B00169")
  })
}

test "the form is refused with nothing changed, or with no specimen" {
  set_time_limit(2m)
  play(() => {
    Team { ann, .. } = sample_team()
    tab = form_for(ann, "Anchiornis")
    tab.type("Specimen", "LPM B00169")
    tab.click("Propose")
    expect tab.is_visible("That would change nothing. Set a new mark first.")
    set(tab, the_pair())
    tab.type("Specimen", " ")
    tab.click("Propose")
    expect tab.is_visible("Cite a specimen, in up to 80 characters.")
    expect count_proposed(ann) == 0 and has_set(tab, the_pair())
  })
}

test "there's no form for a draft, or for a species that isn't in the table" {
  set_time_limit(2m)
  play(() => {
    (reader, species) = if each(true, false) {
      (enter_small_study(), "Mei")
    } else {
      (sample_team().ann, "Rex")
    }

    expect form_for(reader, species).is_visible("That species isn't open for review.")
    expect reader.open_tab("/").is_visible("Correct its marks") == (species == "Rex")
  })
}

test "an author is stopped once by a mark that they would change, whether or not it's been drawn" {
  set_time_limit(2m)
  play(() => {
    Team { ann, bo, cy, .. } = sample_team()
    rival = approved(cy, Change { ..claw(), to: :absent }, [bo])
    tab = form_for(ann, "Anchiornis")
    set(tab, the_pair())
    tab.type("Specimen", "LPM B00169")
    accept_as(bo, approved(cy, groove(), [bo]))
    if each(true, false) {
      accept_as(bo, rival)
      expect becomes_true(15s, () => tab.is_visible("21 → 20"))
      tab.click("Propose")
    } else {
      tab.set_network(:late_request(2s))
      tab.click("Propose")
      accept_as(bo, rival)
      wait(15s)
      tab.set_network(:ok)
    }

    expect scores(ann) == [21, 23, 22] and count_proposed(ann) == 2
    expect tab.texts(css(".stopped li")) == ["Sickle claw on second toe is now absent."]
    expect has_set(tab, the_pair()) and tab.value("Specimen") == "LPM B00169"

    tab.click("Propose")
    expect details(ann, 3).summary.topic
      == :marks(together([foot(), Change { ..claw(), from: :absent }]), "LPM B00169")
    expect scores_after(ann, 3) == [20, 23, 22]
  })
}

test "other changes don't stop an author, and aren't undone by them" {
  set_time_limit(2m)
  play(() => {
    Team { lead, ann, bo, cy, .. } = sample_team()
    tab = form_for(ann, "Anchiornis")
    set(tab, [foot(), claw(), groove(), Change { ..groove(), to: :unknown }])
    tab.type("Specimen", "LPM B00169")
    accept_as(bo, approved(cy, groove(), [bo]))
    lead.send(Server.outline.add_trait("Horns"))
    wait(each(0s, 15s))
    tab.click("Propose")
    expect details(ann, 2).summary.topic == :marks(together(the_pair()), "LPM B00169")
  })
}

test "an author is told if the table has come to agree with one of their marks" {
  set_time_limit(2m)
  play(() => {
    Team { ann, bo, cy, .. } = sample_team()
    tab = form_for(ann, "Anchiornis")
    set(tab, the_pair())
    tab.type("Specimen", "LPM B00169")
    accept_as(bo, approved(cy, claw(), [bo]))
    tab.click("Propose")
    expect tab.texts(css(".stopped li")) == ["Sickle claw on second toe is now present."]
    tab.click("Propose")
    expect details(ann, 2).summary.topic == :marks(together([foot()]), "LPM B00169")
  })
}

test "an author is asked before a link loses their entries" {
  set_time_limit(2m)
  play(() => {
    tab = form_for(sample_team().ann, "Anchiornis")
    set(tab, the_pair())
    tab.click("Trees")
    expect has_set(tab, the_pair())
    tab.click("Cancel")
    expect tab.address() == "/"
  })
}
