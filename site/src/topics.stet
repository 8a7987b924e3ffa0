// How a proposal is named, whether it's about a mark or a tree.
import ../../share/matrix { Cell }
import ../../src/corrections { Topic }
import ./marks { MarkChange }

pub view TopicTitle(topic: Topic) {
  match topic {
    :mark(change, _) => {
      <i>{change.cell.species}</i>": {change.cell.trait_name}"
    }
    :tree(tree) => "{tree.name}"
  }
}

pub view TopicChange(topic: Topic) {
  match topic {
    :mark(change, _) => <MarkChange change={change}/>
    :tree(tree) => <span class="tree-change">{tree.description}</span>
  }
}

pub fn noun_for(topic: Topic) -> Text {
  if topic is :mark(_, _) { "correction" } else { "proposal" }
}

pub fn cell_of(topic: Topic) -> Cell? {
  :mark(change, _) = topic else return none
  change.cell
}

// Why it can't be accepted today, however many approve.
pub fn obstacle_to(topic: Topic) -> Text? {
  :tree(tree) = topic else return none
  tree.obstacle
}
