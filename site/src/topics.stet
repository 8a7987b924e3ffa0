// How a proposal is named, whether it's about marks or a tree.
import ../../share/mark_changes { MarkChanges }
import ../../share/matrix { Mark }
import ../../share/review { Change, Kind }
import ../../src/corrections { Topic }
import ./marks { MarkChange }

pub view TopicTitle(topic: Topic) {
  match topic {
    :marks(changes, _) => <MarksTitle changes={changes}/>
    :tree(tree) => "{tree.name}"
  }
}

pub view MarksTitle(changes: MarkChanges) {
  <i>{changes.species}</i>
  if changes.by_trait.size == 1 {
    ": {changes.by_trait.key_at(0)}"
  } else {
    ": {changes.by_trait.size} marks"
  }
}

pub view TopicChange(topic: Topic) {
  match topic {
    :marks(changes, _) => if only_mark_of(topic) is some(change) {
      <MarkChange change={change}/>
    } else {
      <span>{tally_of(changes)}</span>
    }
    :tree(tree) => <span class="tree-change">{tree.description}</span>
  }
}

pub fn kind_of(topic: Topic) -> Kind {
  if topic is :marks(_, _) { :marks } else { :trees }
}

// Such as "5 to present, 3 to absent".
fn tally_of(changes: MarkChanges) -> Text {
  counts = Mark.all.map(mark => (changes.by_trait.count((_, shift) => shift.to == mark), mark))
  counts.filter(it => it.0 > 0).map(((count, mark)) => "{count} to {mark.name}").join(", ")
}

// None unless it's a correction of just one mark.
pub fn only_mark_of(topic: Topic) -> Change? {
  :marks(changes, _) = topic else return none
  if changes.by_trait.size == 1 { changes.list()[0] } else { none }
}

// Why it can't be accepted today, however many approve.
pub fn obstacle_to(topic: Topic) -> Text? {
  :tree(tree) = topic else return none
  tree.obstacle
}
