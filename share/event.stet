// The ways that a study can change once it's open for review.
import ./review { Change }
import ./study { WrittenTree }

pub type Event =
  | opened
  | corrected(number: Int, change: Change)
  | added_tree(WrittenTree)
  | edited_tree(was: WrittenTree, now: WrittenTree)
  | removed_tree(WrittenTree)
  | added_species(name: Text, sister: Text)
  | added_trait(Text)
