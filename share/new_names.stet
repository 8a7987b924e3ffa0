// Whether a name may be given to a species, a trait, a tree or a person, and what to say if not.
// Every new name is checked here.
import ./names
import ./study { Study }
import ./visible

// `reordered` is a name with a hidden mark that reorders its letters.
pub type Fault = unseen | reordered | taken

// Where a name comes in, and the faults to look for there. If it has several, the first is
// reported.
// A paste is checked in two steps: each cell as it's read, and then the table against the draft
// that it would replace. A tree's proposal has been through the tree's form already.
pub table Place | faults: [Fault] {
  outline       | [:unseen, :reordered, :taken]
  pasted_cell   | [:unseen, :taken]
  whole_table   | [:reordered]
  tree_form     | [:unseen, :taken, :reordered]
  tree_proposal | [:taken, :reordered]
  person        | [:unseen, :reordered, :taken]
}

// `others` are the names that it mustn't read as. An older study may have a name that reorders its
// letters, and can keep it if it's among the `former` ones.
pub fn refusal(place: Place, name: Str, others: [Text] = [], former: [Text] = []) -> Text? {
  fault = try place.faults.first_where(it => match it {
    :unseen => not visible.shows_anything(name)
    :reordered => visible.is_reordered(name) and not former.has(name)
    :taken => place.is_among(others, name)
  })

  wording(fault, place, name, others)
}

// The same for the tree that has this id, or is about to.
pub fn refusal_for_tree(place: Place, name: Str, id: Str, study: Study) -> Text? {
  spec is_its_own = every rival in study.candidates {
    rival.id == id or names.key(rival.name) != names.key(name)
  }

  spec reads_in_order = not visible.is_reordered(name)
    or any was in study.candidates { was.id == id and was.name == name }
  claim if place is :tree_proposal { (result is none) == (is_its_own and reads_in_order) }
  claim if place is :tree_form {
    (result is none) == (is_its_own and reads_in_order and visible.shows_anything(name))
  }

  others = study.candidates.filter(it => it.id != id).map(it => Text(it.name))
  former = study.candidates.filter(it => it.id == id).map(it => Text(it.name))
  refusal(place, name, others, former)
}

fn Place.is_among(self, others: [Text], name: Str) -> Bool {
  wanted = @key(name)
  others.any(other => @key(other) == wanted)
}

fn Place.key(self, name: Str) -> Text {
  if self is :person { names.reading(name) } else { names.key(name) }
}

const reorders = "has a hidden mark that reorders its letters."

fn wording(fault: Fault, place: Place, name: Str, others: [Text]) -> Text {
  match (fault, place) {
    (:unseen, :pasted_cell) => "A species or a trait has a name that can't be seen."
    (:unseen, _) => "Enter a name."
    (:reordered, :whole_table) => "“{visible.words(name)}” {reorders} Type it afresh."
    (:reordered, :tree_proposal) => "Its name {reorders}"
    (:reordered, _) => "That name {reorders} Type it afresh."
    (:taken, :outline) => {
      twin = names.find(others, name) else panic("it's taken")
      "“{twin}” is already in the table."
    }
    (:taken, :pasted_cell | :whole_table) => "“{name}” is in the table twice."
    (:taken, :tree_form | :tree_proposal) => "Another tree already has that name."
    (:taken, :person) => "Someone on the team already has that name. Add an initial."
  }
}
