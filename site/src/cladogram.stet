// Draws a tree. Given a trait's column, it also shows where that trait was gained and lost.
import ../../share/fitch
import ../../share/matrix { Column }
import ../../share/newick
import ../../share/tree { Tree }
import ./marks { MarkIcon }
import ./tree_layout { Branch, Node }

pub view Cladogram(tree: Tree, traced: Column? = none) {
  live species = tree.species()
  live drawing = tree_layout.lay_out(fitch.shortest_story(tree, traced else Column {}))

  <div class="cladogram" class.traced={traced is not none}>
    <div class="branches">
      <svg role="img" aria-label={newick.write(tree)}>
        (root, rows) = (@drawing.root, @species.size)
        <line
          class.present={root.is_present}
          x1="0"
          x2="{across(root, root)}%"
          y1="{down(root, rows)}%"
          y2="{down(root, rows)}%"
        />
        for i, branch in @drawing.branches key i {
          <BranchLines branch={branch} root={root} rows={rows}/>
        }
      </svg>
    </div>
    <ol>
      for name in @species {
        <li>
          if traced is some(column) { <MarkIcon mark={column.mark(name)}/> }
          <i>{name}</i>
          if traced is some(column) { <span class="sr-only">{column.mark(name).name}</span> }
        </li>
      }
    </ol>
  </div>
}

view BranchLines(branch: Branch, root: Node, rows: Int) {
  (start, end) = (across(branch.parent, root), across(branch.child, root))
  (middle, y) = ((start + end) / 2.0, down(branch.child, rows))

  <g class.present={branch.parent.is_present}>
    <line x1="{start}%" x2="{start}%" y1="{down(branch.parent, rows)}%" y2="{y}%"/>
    <line x1="{start}%" x2="{middle}%" y1="{y}%" y2="{y}%"/>
  </g>
  <line class.present={branch.child.is_present} x1="{middle}%" x2="{end}%" y1="{y}%" y2="{y}%"/>
  if branch.is_change() {
    <g class="change">
      <circle cx="{middle}%" cy="{y}%" r="8"/>
      <text x="{middle}%" y="{y}%">
        if branch.child.is_present { "+" } else { "−" }
      </text>
    </g>
  }
}

// These are percentages, so that the branches stretch to fit while the names keep their size.
fn across(node: Node, root: Node) -> F64 {
  100.0 - 100.0 * F64(node.level) / (F64(root.level) + 0.4)
}

fn down(node: Node, rows: Int) -> F64 { 100.0 * (node.row + 0.5) / F64(rows) }
