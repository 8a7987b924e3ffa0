// How a mark looks. Each has a shape of its own, so that color isn't needed to tell them apart.
import ../../share/matrix { Mark }

pub view MarkIcon(mark: Mark) {
  <span class="mark mark-{mark.name}" aria-hidden="true"></span>
}

pub view MarkLabel(mark: Mark) {
  <span class="mark-label"><MarkIcon mark={mark}/>{mark.name}</span>
}
