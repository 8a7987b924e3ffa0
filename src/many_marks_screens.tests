// How a correction of many marks is shown.
import test_tabs { css }
import server/scenarios { becomes_true }
import ../share/examples { cell }
import ../share/review { Change }
import ./helpers/proposals { accept_as, approved, proposed }
import ./helpers/readings { details, marks_at, scores }
import ./helpers/sample_changes { claw, foot, groove, meis_foot, the_pair }
import ./helpers/teams { Team, propose_three, sample_team }
import ./main { play }

with scenarios, test_tabs

const foot_name = "Long feathers on the foot"
const claw_name = "Sickle claw on second toe"

test "the page has each mark, what it alone would do, and the scores of the whole" {
  set_time_limit(2m)
  play(() => {
    Team { ann, bo, .. } = sample_team()
    tab = bo.open_tab("/corrections/{proposed(ann, the_pair())}")
    expect tab.texts(css("h1")) == ["Anchiornis: 2 marks"]
    expect tab.texts(css(".shift")) == ["stays 20", "stays 22", "stays 21"]
    expect tab.texts(css(".marks-table th")) == [
      "Trait",
      "Change",
      "Anchiornis as a troodontid",
      "Anchiornis as an early bird",
      "Anchiornis branches off first",
    ]
    expect tab.texts(css(".marks-table td")) == [
      foot_name, "present → absent", "0", "−1", "−1",
      claw_name, "unknown → present", "0", "+1", "+1",
    ]

    tab.click("Approve")
    tab.click("Accept into the table")
    expect tab.is_visible("Accepted")
    expect tab.texts(css(".marks-table td"))
      == [foot_name, "present → absent", claw_name, "unknown → present"]
    expect tab.texts(css(".shift")) == ["stays 20", "stays 22", "stays 21"]
  })
}

test "the marks that move the trees by different amounts come first" {
  set_time_limit(2m)
  play(() => {
    Team { ann, .. } = sample_team()
    tail = Change { cell: cell("Anchiornis", "Fused tail tip"), from: :absent, to: :unknown }
    teeth = Change { cell: cell("Anchiornis", "Serrated teeth"), from: :absent, to: :present }
    tab = ann.open_tab("/corrections/{proposed(ann, [tail, foot(), teeth, claw()])}")
    expect tab.texts(css(".marks-table a"))
      == [foot_name, claw_name, "Fused tail tip", "Serrated teeth"]
    expect tab.texts(css(".move")).join(" ") == "0 −1 −1 0 +1 +1 0 0 0 +1 +1 +1"
  })
}

test "open screens follow the table, and ask for a second reviewer when the whole needs one" {
  set_time_limit(2m)
  play(() => {
    Team { ann, bo, cy, .. } = sample_team()
    page = bo.open_tab("/corrections/{approved(ann, the_pair(), [bo])}")
    list = ann.open_tab("/corrections")
    expect list.texts(css("td .badge")) == ["Ready to accept"]

    accept_as(bo, approved(cy, [meis_foot(:present)], [bo]))
    for tab in [page, list] {
      expect becomes_true(15s, () => tab.is_visible("1 of 2 approvals"))
    }

    expect page.texts(css(".shift")) == ["20 → 21", "stays 22", "stays 21"]
    expect not page.is_visible("Accept into the table")
    expect list.is_visible("Changes the lead")
  })
}

test "the list has one row for it, which any of its traits finds" {
  set_time_limit(2m)
  play(() => {
    Team { ann, .. } = sample_team()
    _ = proposed(ann, [foot(), claw(), groove()])
    tab = ann.open_tab("/corrections")
    expect tab.texts(css(".subject > *")) == ["Anchiornis: 3 marks", "No. 1 · LPM B00169"]
    expect tab.is_visible("2 to present, 1 to absent")
    for (typed, rows) in [("foot", 1), ("breastbone", 0), ("sickle", 1), ("tail", 0), ("jaw", 1)] {
      tab.type(css("input[type=search]"), typed)
      expect becomes_true(5s, () => tab.count(css(".row-link")) == rows)
    }
  })
}

test "in the table, each of its marks shows it" {
  set_time_limit(2m)
  play(() => {
    Team { ann, .. } = sample_team()
    _ = proposed(ann, the_pair())
    tab = ann.open_tab("/")
    expect tab.count(css("td .flag")) == 2
    for Change { cell: at, from, to } in the_pair() {
      tab.click("Anchiornis, {at.trait_name}: {from.name}, under review")
      expect tab.is_visible("Correction 1 to {to.name}, by ann, citing LPM B00169")
      tab.click("Cancel")
    }

    tab.click("Mei, {foot_name}: unknown")
    expect tab.count(css(".earlier")) == 0
  })
}

test "a page names the corrections that it would supersede, and they then link to it" {
  set_time_limit(2m)
  play(() => {
    team = sample_team()
    propose_three(team)
    tab = team.bo.open_tab("/corrections/2")
    expect tab.count(css(".rivals")) == 0
    tab.visit("/corrections/3")
    expect tab.texts(css(".rivals li")) == ["Correction 1 by ann, citing LPM B00169"]
    tab.click("Approve")
    tab.click("Accept into the table")
    expect tab.count(css(".rivals")) == 0 and scores(team.bo) == [21, 23, 22]
    expect marks_at(team.bo, [foot()]) == [:present] and details(team.bo, 2).summary.status == :open

    tab.visit("/corrections/1")
    expect tab.is_visible("Superseded")
    expect tab.is_visible("bo accepted another correction to one of these marks")
    tab.click("correction 3")
    expect tab.address() == "/corrections/3"
  })
}
