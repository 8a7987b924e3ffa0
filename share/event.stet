// The ways that a study can change once it's open for review.
import ./mark_changes { MarkChanges }
import ./review { Change, Note }
import ./study { WrittenTree }
import ./tree_change { TreeChange }

pub type Event =
  | opened
  | changed_marks(number: Int, changes: MarkChanges)
  | changed_trees(number: Int, change: TreeChange)
  | added_species(name: Text, sister: Text)
  | added_trait(Text)

  // `changes` has that correction's marks going back.
  | undid_marks(number: Int, changes: MarkChanges, reason: Note)

  // This is only in an older history, from when a correction had one mark.
  | corrected(number: Int, change: Change)

  // These are only in an older history, from when a lead changed the trees without review.
  | added_tree(WrittenTree)
  | edited_tree(was: WrittenTree, now: WrittenTree)
  | removed_tree(WrittenTree)

// The number and the marks of the correction that it accepted, if any.
pub fn Event.correction(self) -> (Int, MarkChanges)? {
  match self {
    :changed_marks(number, changes) => (number, changes)
    :corrected(number, change) => (number, MarkChanges.only(change))
    else => none
  }
}

// The number of the correction that it accepted or undid, and what that did to the marks.
pub fn Event.marks(self) -> (Int, MarkChanges)? {
  if self is :undid_marks(number, changes, _) { (number, changes) } else { @correction() }
}
