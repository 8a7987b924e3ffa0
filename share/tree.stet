// A family tree, in which each ancestor has exactly two descendants.

pub type Tree = tip(Text) | pair(Tree, Tree)

// The species at the tips, from top to bottom.
pub fn Tree.species(self) -> List<Text> {
  match self {
    :tip(name) => [name]
    :pair(upper, lower) => upper.species() + lower.species()
  }
}

// Returns the tree with a new species paired with one that's in it.
pub fn Tree.with_sister(self, of: Str, added: Str) -> Tree {
  claim gains_sister(self, result, of, added)

  match self {
    :tip(name) => if name == of { :pair(:tip(name), :tip(added)) } else { :tip(name) }
    :pair(upper, lower) => :pair(upper.with_sister(of, added), lower.with_sister(of, added))
  }
}

// Whether the only difference is that `added` is now paired with `sister`.
pub fn gains_sister(was: Tree, now: Tree, sister: Str, added: Str) -> Bool {
  match (was, now) {
    (:tip(name), :tip(kept)) => name != sister and kept == name
    (:tip(name), :pair(:tip(kept), :tip(new))) => name == sister and kept == name and new == added
    (:pair(upper, lower), :pair(new_upper, new_lower)) => gains_sister(
      upper, new_upper, sister, added,
    ) and gains_sister(lower, new_lower, sister, added)
    else => false
  }
}

// The species' sister takes the place of their pair. This is none if no other species is left.
pub fn Tree.without(self, removed: Str) -> Tree? {
  match self {
    :tip(name) => if name == removed { none } else { self }
    :pair(upper, lower) => {
      kept_upper = upper.without(removed) else return lower
      kept_lower = lower.without(removed) else return upper
      Tree.pair(kept_upper, kept_lower)
    }
  }
}
