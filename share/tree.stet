// A family tree, in which each ancestor has exactly two descendants.

pub type Tree = tip(Text) | pair(Tree, Tree)

// The species at the tips, from top to bottom.
pub fn Tree.species(self) -> List<Text> {
  match self {
    :tip(name) => [name]
    :pair(upper, lower) => upper.species() + lower.species()
  }
}

// Returns the tree with a new species paired with one that's in it.
pub fn Tree.with_sister(self, of: Str, added: Str) -> Tree {
  match self {
    :tip(name) => if name == of { :pair(:tip(name), :tip(added)) } else { :tip(name) }
    :pair(upper, lower) => :pair(upper.with_sister(of, added), lower.with_sister(of, added))
  }
}

// The species' sister takes the place of their pair. This is none if no other species is left.
pub fn Tree.without(self, removed: Str) -> Tree? {
  match self {
    :tip(name) => if name == removed { none } else { self }
    :pair(upper, lower) => {
      kept_upper = upper.without(removed) else return lower
      kept_lower = lower.without(removed) else return upper
      Tree.pair(kept_upper, kept_lower)
    }
  }
}
