// Undoing a correction from its page, and how that's then shown.
import test_tabs { BrowserTab, css }
import server/scenarios { becomes_true, wait }
import ../share/review { Change }
import ./helpers/proposals { accept_as, approved, carry, proposed, removal, renaming }
import ./helpers/readings { details, scores }
import ./helpers/sample_changes { anns_marks, claw, foot, forget_tail, groove }
import ./helpers/teams { Team, after_anns, sample_team }
import ./main { play }
import ./outline

with scenarios, test_tabs

fn undo_in(tab: BrowserTab, reason: Str) {
  tab.click("Undo")
  tab.type("Reason", reason)
  tab.click("Undo it")
}

test "whoever accepted it undoes it, and its page, the list, its marks and the history say so" {
  set_time_limit(2m)
  play(() => {
    Team { ann, bo, .. } = after_anns()
    tab = bo.open_tab("/corrections/1")
    undo_in(tab, "Wrong tab")
    expect scores(ann) == [20, 22, 21] and tab.is_visible("The correction has been undone.")
    expect tab.texts(css("hgroup .badge")) == ["Undone"]
    expect not tab.is_visible("Undo") and not tab.is_visible("Undo it")
    expect tab.is_visible("bo approves") and tab.is_visible("Effect when it was accepted")
    expect tab.texts(css(".shift")) == ["20 → 21", "22 → 24", "21 → 23"]
    expect tab.texts(css(".deed"))
      == ["ann proposed this", "bo approved", "bo accepted this", "bo undid this"]
    expect tab.texts(css(".note")) == ["Wrong tab"]

    tab.visit("/corrections?shelf=closed")
    expect tab.texts(css("td .badge")) == ["Undone"]
    tab.visit("/")
    tab.click("Anchiornis, Short tail: absent")
    expect tab.texts(css(".earlier .badge")) == ["undone"]

    tab.visit("/history")
    expect tab.texts(css(".deed")) == [
      "bo undid correction 1",
      "bo accepted correction 1",
      "Team lead opened the table for review",
    ]
    expect tab.texts(css(".corrected li")) == [
      "Sickle claw on second toe: present → unknown",
      "Short tail: present → absent",
      "Sickle claw on second toe: unknown → present",
      "Short tail: absent → present",
    ]
    expect tab.texts(css(".history > :first-child .note")) == ["Wrong tab"]
    expect tab.texts(css(".history > :first-child .badge")) == [
      "Anchiornis as a troodontid: 20",
      "Anchiornis as an early bird: 22",
      "Anchiornis branches off first: 21",
    ]
    expect tab.texts(css(".grounds")) == ["Specimen LPM B00169, proposed by ann, approved by bo"]
  })
}

test "nobody else is offered it, a reason is needed, and a tree's page has none" {
  set_time_limit(2m)
  play(() => {
    Team { lead, ann, bo, cy, .. } = sample_team()
    accept_as(bo, approved(ann, anns_marks(), [bo, cy]))
    for other in [ann, cy, lead] {
      theirs = other.open_tab("/corrections/1")
      expect theirs.is_visible("Accepted") and not theirs.is_visible("Undo")
      expect theirs.count(css(".no-undo")) == 0
    }

    tab = bo.open_tab("/corrections/1")
    undo_in(tab, " ")
    expect tab.is_visible("Say why you're undoing it.") and scores(ann) == [21, 24, 23]

    carry(lead.send(renaming(lead, 1, "Early bird")), [bo, cy])
    tab.visit("/corrections/2")
    expect tab.is_visible("Accepted") and not tab.is_visible("Undo")
  })
}

test "an undo that comes too late is told why, and the page then says so in its place" {
  set_time_limit(2m)
  play(() => {
    Team { bo, cy, .. } = after_anns()
    tab = bo.open_tab("/corrections/1")
    tab.click("Undo")
    tab.type("Reason", "Wrong tab")
    why = if each(true, false) {
      accept_as(bo, approved(cy, [forget_tail()], [bo]))
      expect becomes_true(15s, () => tab.count(css(".no-undo")) == 1)
      "This can't be undone, since “Short tail” changed again after it was accepted."
    } else {
      wait(24h)
      "A correction can be undone only for 24 hours after it's accepted, and those have passed."
    }

    tab.click("Undo it")
    expect tab.has_text(css("dialog form"), why)
    tab.reload()
    expect tab.texts(css(".no-undo")) == [why] and not tab.is_visible("Undo")
  })
}

test "the page says when an undo would change the lead" {
  set_time_limit(2m)
  play(() => {
    Team { ann, bo, cy, .. } = sample_team()
    accept_as(bo, approved(ann, [foot()], [bo, cy]))
    tab = bo.open_tab("/corrections/1")
    expect tab.has_text(css(".no-undo"), "would change which tree leads, and that needs two")
    expect not tab.is_visible("Undo")
  })
}

test "a correction is undone after a tree has gone, and each page keeps what it did" {
  set_time_limit(2m)
  play(() => {
    Team { lead, ann, bo, cy, .. } = sample_team()
    accept_as(bo, approved(ann, [claw()], [bo]))
    removing = lead.send(removal(lead, 1))
    lead.send(Server.outline.add_species("Yi", "Epidexipteryx"))
    carry(removing, [cy, ann])
    expect scores(ann) == [20, 22]
    expect ann.open_tab("/corrections/{removing}").texts(css(".cladogram li")).has("Yi")

    tab = bo.open_tab("/corrections/1")
    undo_in(tab, "Wrong tab")
    expect scores(ann) == [20, 21]
    expect tab.texts(css(".shift")) == ["stays 20", "22 → 23", "21 → 22"]
  })
}

test "the corrections that an undo supersedes link to it, and earlier ones keep their link" {
  set_time_limit(2m)
  play(() => {
    Team { lead, ann, bo, cy, .. } = sample_team()
    cys_first = proposed(cy, [Change { ..claw(), to: :absent }])
    accept_as(bo, approved(ann, anns_marks(), [bo]))
    (leads, cys_second) = (proposed(lead, [forget_tail(), groove()]), proposed(cy, [groove()]))
    tab = bo.open_tab("/corrections/2")
    undo_in(tab, "Wrong tab")
    expect details(bo, cys_second).summary.status == :open

    for (number, deed) in [
      (cys_first, "bo accepted another correction to this mark"),
      (leads, "bo undid another correction to one of these marks"),
    ] {
      tab.visit("/corrections/{number}")
      expect tab.is_visible("Superseded") and tab.is_visible(deed)
      tab.click("correction 2")
      expect tab.address() == "/corrections/2" and tab.is_visible("Undone")
    }
  })
}

test "only its author can propose an undone correction again, and that has no approvals" {
  set_time_limit(2m)
  play(() => {
    Team { lead, ann, bo, cy, .. } = after_anns()
    expect not details(ann, 1).may_propose_again
    bos = bo.open_tab("/corrections/1")
    undo_in(bos, "Wrong tab")
    expect not bos.is_visible("Propose again")
    for other in [lead, cy] { expect not details(other, 1).may_propose_again }

    tab = ann.open_tab("/corrections/1")
    tab.click("Propose again")
    expect tab.is_visible("2 marks would change") and tab.value("Specimen") == "LPM B00169"
    for change in anns_marks() { expect tab.is_checked("{change.cell.trait_name}: present") }
    tab.click("Propose")
    expect tab.address() == "/corrections/2" and tab.is_visible("0 of 1 approval")
    expect details(ann, 2).summary.topic == details(ann, 1).summary.topic
    expect details(ann, 1).summary.status == :undone
  })
}
