import ./examples { small_study }

const turn = "\u{202e}"

test "a name with several faults is refused for the one that its place looks for first" {
  hidden_mark = "That name has a hidden mark that reorders its letters. Type it afresh."
  expect Place.all.map(place => refusal(place, "{turn}MEI", ["Mei"]) else "") == [
    hidden_mark,
    "“{turn}MEI” is in the table twice.",
    "“MEI” has a hidden mark that reorders its letters. Type it afresh.",
    "Another tree already has that name.",
    "Another tree already has that name.",
    hidden_mark,
  ]
  expect Place.all.map(place => refusal(place, turn) else "") == [
    "Enter a name.",
    "A species or a trait has a name that can't be seen.",
    "“” has a hidden mark that reorders its letters. Type it afresh.",
    "Enter a name.",
    "Its name has a hidden mark that reorders its letters.",
    "Enter a name.",
  ]
}

test "an apostrophe tells two people apart, but not two traits" {
  expect refusal(:person, "O'Neil", ["ONeil"]) is none
  expect refusal(:outline, "O'Neil", ["ONeil"]) == "“ONeil” is already in the table."
}

test "a tree may keep or respell its own name, but not take a rival's" {
  var study = small_study()
  study.candidates[1].name = "{turn}South"
  expect refusal_for_tree(:tree_form, "NORTH", "1", study) is none
  expect refusal_for_tree(:tree_form, "{turn}South", "2", study) is none
  expect refusal_for_tree(:tree_form, "{turn}SOUTH", "2", study) is not none
  expect refusal_for_tree(:tree_form, "NORTH", each("2", "3"), study) is not none
}
