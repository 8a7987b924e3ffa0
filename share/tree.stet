// A family tree, in which each ancestor has exactly two descendants.

pub type Tree = tip(Text) | pair(Tree, Tree)

// The species at the tips, from top to bottom.
pub fn Tree.species(self) -> List<Text> {
  match self {
    :tip(name) => [name]
    :pair(upper, lower) => upper.species() + lower.species()
  }
}
