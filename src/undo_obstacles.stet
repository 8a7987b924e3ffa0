// What can stop an undo, even by the person who accepted the correction.
import ../share/mark_changes { MarkChanges }
import ../share/matrix { Cell }
import ../share/scoring
import ../share/study { Study }

// An accepted correction as the history has it. `later` has every change to the table's marks
// since, whether by a correction or an undo.
pub data Acceptance { at: Moment, changes: MarkChanges, later: List<MarkChanges> }

// Says why it can't be undone now, if it can't.
pub fn Acceptance.obstacle_to_undo(self, study: Study, now: Moment) -> Text? {
  // The rules would all hold if every undo were refused, so this says just when one passes.
  claim (result is none)
    == (now < @at + 24h
      and (every name, shift in @changes.by_trait {
        study.matrix.mark(Cell { species: @changes.species, trait_name: name }) == shift.to
      })
      and (every made in @later { not @changes.shares_a_mark_with(made) })
      and not scoring.marks_effect(study, @changes.reversed()).changes_lead())

  if now >= @at + 24h {
    return "A correction can be undone only for 24 hours after it's accepted, and those have passed."
  }

  changed = @changes.by_trait.keys().filter(name => @has_changed_again(study, name))
  if not changed.is_empty() {
    return "This can't be undone, since {listing(changed)} changed again after it was accepted."
  }

  // An undo has no reviewers. Those who approved the correction didn't approve taking it back.
  if scoring.marks_effect(study, @changes.reversed()).changes_lead() {
    return "Undoing this would change which tree leads, and that needs two reviewers. Propose a correction that puts its marks back."
  }

  none
}

// The table alone can't tell, since a mark may have been changed and then changed back.
fn Acceptance.has_changed_again(self, study: Study, trait_name: Str) -> Bool {
  cell = @changes.cell(trait_name)
  @changes.at(cell)?.to != study.matrix.mark(cell) or @later.any(it => it.at(cell) is not none)
}

const most_named = 3

fn listing(traits: [Text]) -> Text {
  var parts = traits[..min(traits.size, most_named)].map(name => "“{name}”")
  if traits.size > most_named { parts.push("{traits.size - most_named} more") }
  last = parts.pop() else panic("a mark has changed")
  if parts.is_empty() { last } else { "{parts.join(", ")} and {last}" }
}

expect listing(["Beak"]) == "“Beak”"
expect listing(["Beak", "Crest", "Claws"]) == "“Beak”, “Crest” and “Claws”"
expect listing(["Beak", "Crest", "Claws", "Wings", "Tail"]) == "“Beak”, “Crest”, “Claws” and 2 more"
