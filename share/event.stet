// The ways that a study can change once it's open for review.
import ./review { Change }
import ./study { WrittenTree }
import ./tree_change { TreeChange }

pub type Event =
  | opened
  | corrected(number: Int, change: Change)
  | changed_trees(number: Int, change: TreeChange)
  | added_species(name: Text, sister: Text)
  | added_trait(Text)

  // These are only in an older history, from when a lead changed the trees without review.
  | added_tree(WrittenTree)
  | edited_tree(was: WrittenTree, now: WrittenTree)
  | removed_tree(WrittenTree)
