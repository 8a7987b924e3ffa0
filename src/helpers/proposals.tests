// Proposing, reviewing, accepting and undoing. A helper that's named by a noun, such as
// `acceptance`, only makes the call, so that a test can send it late, twice or as someone else.
import calls { Seen }
import test_tabs { BrowserTab }
import server/scenarios { TestClient }
import ../../share/examples { together }
import ../../share/review { Change, Specimen }
import ../../share/study { WrittenTree }
import ../accepting
import ../reviewing { Outcome }
import ../trees
import ../undoing
import ./readings { details, study_seen_by }

// ## Corrections

const usual_specimen: Specimen = "LPM B00169"

// The call that the form for many marks makes.
pub fn proposing(
  changes: [Change],
  specimen: Specimen = usual_specimen,
) -> calls.ExportCall<Outcome> {
  Server.reviewing.propose_marks(together(changes), specimen, "")
}

// Returns the correction's number. A single mark is sent as its own dialog would send it.
pub fn proposed(author: TestClient, changes: [Change]) -> Int {
  if changes is [Change { cell, from, to }] {
    return author.send(Server.reviewing.propose(cell, Seen.of(from), to, usual_specimen, ""))
  }

  :proposed(number) = author.send(proposing(changes)) else never
  number
}

pub fn approved(author: TestClient, changes: [Change], reviewers: [TestClient]) -> Int {
  number = proposed(author, changes)
  for reviewer in reviewers { approve(reviewer, number) }
  number
}

pub fn paste_row(tab: BrowserTab, text: Str) {
  tab.click("Paste a row")
  tab.type("Cells from a spreadsheet, or CSV", text)
  tab.click("Fill the form")
}

pub fn undoing(number: Int) -> calls.ExportCall<()> { Server.undoing.undo(number, "Wrong tab") }

// ## Changes to the trees

// These are the calls that propose a change. `at` is a tree's position as things stand now.
pub fn addition(written: WrittenTree) -> calls.ExportCall<Int> {
  Server.trees.propose_addition(written, "It's in the new paper.")
}

pub fn rewriting(reader: TestClient, at: Int, written: WrittenTree) -> calls.ExportCall<Int> {
  was = study_seen_by(reader).candidates[at]
  Server.trees.propose_rewrite(was.id, Seen.of(was.written()), written, "It was miscopied.")
}

pub fn renaming(reader: TestClient, at: Int, name: Str) -> calls.ExportCall<Int> {
  rewriting(reader, at, WrittenTree { ..study_seen_by(reader).candidates[at].written(), name })
}

pub fn removal(reader: TestClient, at: Int) -> calls.ExportCall<Int> {
  was = study_seen_by(reader).candidates[at]
  Server.trees.propose_removal(was.id, Seen.of(was.written()), "Nobody argues for it.")
}

// ## Reviewing and accepting

pub fn approve(reviewer: TestClient, number: Int) {
  reviewer.send(Server.reviewing.give_verdict(number, :approve, ""))
}

// The call that this person's screen would make, as things stand now.
pub fn acceptance(person: TestClient, number: Int) -> calls.ExportCall<()> {
  Server.accepting.accept(number, Seen.of(details(person, number).stakes else never))
}

pub fn accept_as(person: TestClient, number: Int) { person.send(acceptance(person, number)) }

// Has them all approve a proposal, and the first of them accept it.
pub fn carry(number: Int, reviewers: [TestClient]) {
  for reviewer in reviewers { approve(reviewer, number) }
  accept_as(reviewers[0], number)
}

pub const needs_two_for_lead =
  "As the table stands now, this changes which tree leads, so two reviewers have to approve it."

pub const needs_two_for_tree = "Two reviewers have to approve any change to the trees."
