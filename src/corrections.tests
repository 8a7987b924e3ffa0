import test_tabs { css }
import server/scenarios { becomes_true, wait }
import ../share/examples { beak, claws, crest, east, forget_claws, restore_claws, together }
import ../share/review { Change }
import ./helpers/proposals { accept_as, addition, approved, proposed }
import ./helpers/readings { details }
import ./helpers/sample_changes { foot }
import ./helpers/teams { Team, sample_team, small_team }
import ./main { play }
import ./people
import ./reviewing

with scenarios, test_tabs

test "two people review a correction that makes a tie, and one of them accepts it" {
  play(() => {
    Team { lead, ann, bo, .. } = small_team()
    _ = proposed(ann, [crest()])
    first = bo.open_tab("/corrections/1")
    expect first.is_visible("Dilong: Crest") and first.is_visible("Specimen LPM B00169")
    expect first.texts(css(".shift")) == ["3 → 4", "stays 4"]
    expect first.is_visible(
      "Two reviewers. The lead goes from “North” to a tie between “North” and “South”."
    )
    first.click("Approve")
    expect first.is_visible("1 of 2 approvals")
    for hidden in ["Accept into the table", "Approve", "Decline", "Withdraw"] {
      expect not first.is_visible(hidden)
    }

    second = lead.open_tab("/corrections/1")
    second.click("Approve")
    author = ann.open_tab("/corrections/1")
    expect author.texts(css(".reviews p"))
      == ["bo approves", "Team lead approves", "It's ready for one of your colleagues to accept."]
    expect not author.is_visible("Approve")
    second.click("Accept into the table")
    expect becomes_true(15s, () => author.is_visible("Accepted"))

    // Later changes don't alter what it's shown to have done.
    accept_as(bo, approved(ann, [beak()], [bo]))
    author.reload()
    expect author.texts(css(".shift")) == ["3 → 4", "stays 4"]
  })
}

test "someone whose Accept is overtaken is told that it now takes two reviewers" {
  play(() => {
    Team { lead, ann, bo, .. } = small_team()
    accept_as(lead, approved(ann, [forget_claws()], [bo]))
    restoring = approved(ann, [restore_claws()], [bo])
    tab = bo.open_tab("/corrections/{approved(ann, [claws()], [bo])}")
    expect tab.is_visible("One reviewer. The lead doesn't change.")
    tab.set_network(:late_request(2s))
    tab.click("Accept into the table")
    accept_as(lead, restoring)
    expect becomes_true(15s, () => tab.has_text(css("body"), "two reviewers have to approve it"))
    expect becomes_true(15s, () => tab.is_visible("1 of 2 approvals"))
  })
}

test "an objection needs a reason, and whoever accepts is asked about it" {
  play(() => {
    Team { lead, ann, bo, .. } = small_team()
    tab = bo.open_tab("/corrections/{approved(ann, [beak()], [lead])}")
    tab.click("Object")
    expect tab.is_visible("Say why you object.")
    tab.type("Your note", "The snout is crushed.")
    tab.click("Object")
    expect tab.is_visible("1 objection") and tab.is_visible("The snout is crushed.")
    tab.click("Accept into the table")
    expect details(ann, 1).summary.status == :open
    tab.click("Accept anyway")
    expect tab.texts(css(".deed"))
      == ["ann proposed this", "Team lead approved", "bo objected", "bo accepted this"]
  })
}

test "open screens drop a disabled account's approval, and say why" {
  set_time_limit(2m)
  play(() => {
    Team { lead, ann, bo, cy, cy_id } = sample_team()
    page = bo.open_tab("/corrections/{approved(ann, [foot()], [bo, cy])}")
    list = ann.open_tab("/corrections")
    lead.send(Server.people.set_disabled(cy_id, true))
    for tab in [page, list] {
      expect becomes_true(15s, () => tab.is_visible("1 of 2 approvals"))
    }

    expect page.texts(css(".reviews p")) == [
      "bo approves",
      "cy's approval doesn't count, since their account is disabled",
      "It needs 1 more to approve before it can be accepted.",
    ]
    expect not page.is_visible("Accept into the table")

    lead.send(Server.people.set_disabled(cy_id, false))
    expect becomes_true(15s, () => page.is_visible("Accept into the table"))
    page.click("Accept into the table")
    lead.send(Server.people.set_disabled(cy_id, true))
    page.reload()
    expect page.texts(css(".reviews p")) == ["bo approves", "cy approves"]
  })
}

test "disabling an account doesn't silence its objection" {
  play(() => {
    Team { lead, ann, bo, cy, cy_id } = sample_team()
    number = approved(ann, [foot()], [lead, bo])
    cy.send(Server.reviewing.give_verdict(number, :object, "Those are scales."))
    lead.send(Server.people.set_disabled(cy_id, true))
    tab = bo.open_tab("/corrections/{number}")
    expect tab.is_visible("1 objection") and tab.is_visible("cy objects")
    tab.click("Accept into the table")
    expect tab.is_visible("Accept this over an objection?")
    tab.click("Accept anyway")
    expect tab.is_visible("Accepted") and tab.is_visible("1 objection")
  })
}

test "an author withdraws one correction, and the lead declines another" {
  play(() => {
    Team { lead, ann, .. } = small_team()
    author = ann.open_tab("/corrections/{proposed(ann, [beak()])}")
    author.click("Withdraw")
    author.click("Withdraw it")
    expect author.is_visible("Withdrawn") and not author.is_visible("Comment")

    tab = lead.open_tab("/corrections/{proposed(ann, [crest()])}")
    tab.type("Your note", "That specimen is a Guanlong.")
    tab.click("Decline")
    tab.click("Decline it")
    expect tab.is_visible("Declined") and tab.is_visible("That specimen is a Guanlong.")
    tab.visit("/corrections/3")
    expect tab.is_visible("There's no correction with that number.")
  })
}

test "a comment is saved once, whatever the network does" {
  play(() => {
    Team { ann, .. } = small_team()
    tab = ann.open_tab("/corrections/{proposed(ann, [beak()])}")
    tab.type("Your note", "See the counterslab too.")
    tab.set_network(each(:lost_request(1), :lost_reply(1)))
    tab.click("Comment")
    wait(45s)
    expect tab.texts(css(".note")) == ["See the counterslab too."] and tab.value("Your note") == ""
  })
}

// ## From the table

test "a researcher sees a correction's effect before proposing it" {
  set_time_limit(2m)
  play(() => {
    Team { ann, .. } = small_team()
    tab = ann.open_tab("/")
    tab.click("Dilong, Crest: unknown")
    expect tab.texts(css(".shift")) == ["3 → 4", "stays 4"] and tab.is_visible("Two reviewers.")
    tab.click("Mark absent")
    expect tab.texts(css(".shift")) == ["stays 3", "stays 4"] and tab.is_visible("One reviewer.")

    tab.type("Specimen", " ")
    tab.click("Propose")
    expect tab.is_visible("Cite a specimen, in up to 80 characters.")
    tab.type("Specimen", "IVPP V14243")
    tab.type("What it shows (optional)", "The nasals are flat.")
    tab.click("Propose")
    expect tab.address() == "/corrections/1" and tab.is_visible("The nasals are flat.")
    expect details(ann, 1).summary.topic
      == :marks(together([Change { ..crest(), to: :absent }]), "IVPP V14243")

    tab.click("Table")
    expect tab.count(css("td .flag")) == 1
    tab.click("Dilong, Crest: unknown, under review")
    expect tab.is_visible("Correction 1 to absent, by ann, citing IVPP V14243")
  })
}

test "an author is stopped once if the mark changes while they type" {
  set_time_limit(2m)
  play(() => {
    Team { lead, ann, bo, .. } = small_team()
    tab = ann.open_tab("/")
    tab.click("Zuolong, Beak: unknown")
    tab.type("Specimen", "IVPP V15912")
    accept_as(lead, approved(bo, [Change { ..beak(), to: :absent }], [lead]))
    expect becomes_true(15s, () => tab.is_visible("Correction 1"))
    tab.click("Propose")
    expect tab.has_text(css("dialog form"), "this has changed since you opened it")
    expect ann.send(Server.corrections.list()).size == 1
    tab.click("Propose")
    expect details(ann, 2).summary.topic
      == :marks(together([Change { ..beak(), from: :absent }]), "IVPP V15912")
  })
}

test "an author is stopped if the mark changes while their proposal is on its way" {
  set_time_limit(2m)
  play(() => {
    Team { lead, ann, bo, .. } = small_team()
    rival = approved(bo, [Change { ..beak(), to: :absent }], [lead])
    tab = ann.open_tab("/")
    tab.click("Zuolong, Beak: unknown, under review")
    tab.type("Specimen", "IVPP V15912")
    tab.set_network(:late_request(2s))
    tab.click("Propose")
    accept_as(lead, rival)
    refusal = "That mark has just been changed to absent. Look again."
    expect becomes_true(15s, () => tab.is_visible(refusal))
    expect ann.send(Server.corrections.list()).size == 1 and tab.value("Specimen") == "IVPP V15912"
  })
}

test "a specimen that was typed for one mark isn't offered for another" {
  set_time_limit(2m)
  play(() => {
    tab = small_team().ann.open_tab("/")
    tab.click("Zuolong, Beak: unknown")
    tab.type("Specimen", "IVPP V15912")
    if each(true, false) { tab.click("Cancel") } else { tab.reload() }
    tab.click("Dilong, Crest: unknown")
    expect tab.value("Specimen") == ""
  })
}

test "the keys reach a mark too" {
  set_time_limit(2m)
  play(() => {
    tab = small_team().ann.open_tab("/")
    tab.press_in(css("[role=grid]"), "enter")
    for key in ["arrowright", "arrowright", "arrowdown", "enter"] { tab.press(key) }
    expect tab.texts(css("dialog h2")) == ["Yi: Crest"]
  })
}

test "the shaded marks are those where a correction could change the lead" {
  set_time_limit(2m)
  play(() => {
    tab = small_team().ann.open_tab("/")
    tab.click("Shade marks that could change the lead")

    // Wings are North's only advantage, so each of those four counts, as do Dilong's two gaps.
    expect tab.count(css(".decisive")) == 6
    expect tab.count(css(`.decisive[aria-label*="Wings"]`)) == 4
    expect tab.count(css(`.decisive[aria-label^="Dilong"][aria-label$="unknown"]`)) == 2
  })
}

// ## The list

test "the list says what each correction needs today, and who has yet to review it" {
  set_time_limit(2m)
  play(() => {
    Team { lead, ann, bo, .. } = small_team()
    expect bo.open_tab("/corrections").has_text(css("main"), "Nothing is open.")
    tying = approved(ann, [crest()], [bo, lead])
    _ = (approved(ann, [claws()], [lead]), proposed(bo, [beak()]))
    tab = bo.open_tab("/corrections")
    expect tab.texts(css("[role=tab]")) == ["Open (3)", "For you to review (1)", "Closed (0)"]
    expect tab.texts(css("nav .badge")) == ["1"]
    expect tab.texts(css(".row-link")) == ["Zuolong: Beak", "Dilong: Claws", "Dilong: Crest"]
    expect tab.texts(css("td .badge")) == [
      "0 of 1 approval", "1 of 2 approvals", "Changes the lead", "Ready to accept",
      "Changes the lead",
    ]

    accept_as(lead, approved(ann, [forget_claws()], [lead]))
    accept_as(lead, tying)
    expect becomes_true(15s, () => tab.is_visible("Closed (2)"))
    tab.click("For you to review (1)")
    expect tab.texts(css(".row-link")) == ["Dilong: Claws"]
    expect tab.texts(css("td .badge")) == ["Ready to accept"]
    tab.click("Closed (2)")
    expect tab.texts(css("td .badge")) == ["Accepted", "Accepted", "Changed the lead"]
  })
}

test "the list's search finds a species, a trait, a specimen or a tree" {
  set_time_limit(2m)
  play(() => {
    Team { lead, ann, .. } = small_team()
    _ = (proposed(ann, [crest()]), proposed(ann, [beak()]), lead.send(addition(east)))
    tab = ann.open_tab("/corrections")
    for (typed, found) in [
      ("Zuolong", "Zuolong: Beak"),
      ("Crest", "Dilong: Crest"),
      ("B00169", "Zuolong: Beak, Dilong: Crest"),
      ("East", "East"),
    ] {
      tab.type(css("input[type=search]"), typed)
      expect becomes_true(5s, () => tab.texts(css(".row-link")).join(", ") == found)
    }
  })
}
