// Where the parts of a tree's drawing go. The root is on the left, and the tips line up on the
// right.
import ../../share/fitch { Story }

// `level` counts the steps back from the tips, and `row` counts the tips from the top.
pub data Node { level: Int, row: F64, is_present: Bool }

pub data Branch { parent: Node, child: Node }

pub data Drawing { root: Node, branches: List<Branch> }

pub fn Branch.is_change(self) -> Bool { @parent.is_present != @child.is_present }

pub fn lay_out(story: Story) -> Drawing {
  var branches = List<Branch>(), rows_used = 0
  root = place(story, edit branches, edit rows_used)
  Drawing { root, branches }
}

fn place(story: Story, edit branches: List<Branch>, edit rows_used: Int) -> Node {
  match story {
    :tip(is_present, _) => {
      rows_used += 1
      Node { level: 0, row: F64(rows_used - 1), is_present }
    }
    :pair(is_present, upper_story, lower_story) => {
      upper = place(upper_story, edit branches, edit rows_used)
      lower = place(lower_story, edit branches, edit rows_used)
      parent = Node {
        level: max(upper.level, lower.level) + 1,
        row: (upper.row + lower.row) / 2.0,
        is_present,
      }

      for child in [upper, lower] { branches.push(Branch { parent, child }) }
      parent
    }
  }
}

test "each ancestor is halfway between its descendants, and behind both" {
  drawing = lay_out(:pair(false, :tip(false, "a"), :pair(true, :tip(true, "b"), :tip(true, "c"))))
  ends = drawing.branches.map(it => (it.parent.level, it.parent.row, it.child.level, it.child.row))
  expect ends == [(1, 1.5, 0, 1.0), (1, 1.5, 0, 2.0), (2, 0.75, 0, 0.0), (2, 0.75, 1, 1.5)]
  expect drawing.branches.map(it => it.is_change()) == [false, false, false, true]
}
