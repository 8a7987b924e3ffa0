// How a mark looks. Each has a shape of its own, so that color isn't needed to tell them apart.
import ../../share/matrix { Mark }
import ../../share/review { Change }

pub view MarkIcon(mark: Mark) {
  <span class="mark mark-{mark.name}" aria-hidden="true"></span>
}

pub view MarkLabel(mark: Mark) {
  <span class="mark-label"><MarkIcon mark={mark}/>{mark.name}</span>
}

pub view MarkChange(change: Change) {
  <span class="mark-label"><MarkLabel mark={change.from}/>" → "<MarkLabel mark={change.to}/></span>
}
