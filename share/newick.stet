// Reads and writes a tree as nested pairs of names, such as "(Dilong, (Mei, Jeholornis))". That's
// the Newick format, so a tree can be pasted from another program.
import scan
import ./names
import ./tree { Tree }

pub data Unreadable { message: Text }

pub fn write(tree: Tree) -> Text {
  match tree {
    :tip(name) => name
    :pair(upper, lower) => "({write(upper)}, {write(lower)})"
  }
}

// Fails unless the text is a tree that names each of `species` exactly once.
pub fn read(text: Str, species: [Text]) -> Tree {
  var input = scan.new(text), placed = Set<Text>()
  tree = read_branch(edit input, species, edit placed) catch TooDeep(_) {
    fail Unreadable { message: "There are too many opening brackets." }
  }

  _ = input.eat_token(";")
  if input.skip_to_token() is not none {
    fail problem(input, "The tree has already ended. Check the brackets")
  }

  missing = species.filter(name => not placed.has(name))
  if not missing.is_empty() {
    fail Unreadable { message: "The tree leaves out {missing.join(", ")}." }
  }

  tree
}

const length_characters = ascii_set("0123456789.eE+-")

fn read_branch(edit input: scan.Scanner, species: [Text], edit placed: Set<Text>) -> Tree
    fails Unreadable | TooDeep {
  max_depth 200

  branch = if input.eat_token("(") {
    read_pair(edit input, species, edit placed)
  } else {
    read_tip(edit input, species, edit placed)
  }

  // A branch's length, as in "Mei:0.4", makes no difference to a score.
  if input.eat_token(":") { _ = input.eat_word(length_characters) }
  branch
}

fn read_pair(edit input: scan.Scanner, species: [Text], edit placed: Set<Text>) -> Tree
    fails Unreadable | TooDeep {
  upper = read_branch(edit input, species, edit placed)
  if not input.eat_token(",") {
    fail problem(input, "A pair needs a comma and a second branch")
  }

  lower = read_branch(edit input, species, edit placed)
  if input.eat_token(",") {
    fail problem(input, "A pair has only two branches, but there's a third")
  }

  if not input.eat_token(")") { fail problem(input, "A closing bracket is missing") }
  :pair(upper, lower)
}

fn read_tip(edit input: scan.Scanner, species: [Text], edit placed: Set<Text>) -> Tree {
  typed = input.eat_until_one_of(names.tree_punctuation).trim()
  if typed.is_empty() { fail problem(input, "A name is missing") }
  name = names.find(species, typed)
    else fail Unreadable { message: "“{typed.first_bytes(80)}” isn't a species in the table." }

  // Stopping at the first repeat keeps a long text from costing more lookups than there are
  // species.
  if not placed.add(name) {
    fail Unreadable { message: "{name} is in the tree more than once." }
  }

  :tip(name)
}

fn problem(input: scan.Scanner, what: Str) -> Unreadable {
  rest = input.rest.trim()
  place = if rest.is_empty() { "the end" } else { "“{rest.first_bytes(24)}”" }
  Unreadable { message: "{what} at {place}." }
}
