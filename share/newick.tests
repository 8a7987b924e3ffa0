const three: List<Text> = ["Dilong", "Mei", "Yi qi"]

fn refusal(text: Str) -> Text {
  _ = read(text, three) catch e { return e.message }
  "accepted"
}

test "a tree is read however another program would spell it" {
  text = each(
    "(Dilong,(Mei,Yi qi))",
    " ( dilong ,\n(MEI, Yi_qi) ) ;",
    "(Dilong:1.5,(Mei:2e-3,'Yi qi':1):0.2);",
  )
  expect read(text, three) == :pair(:tip("Dilong"), :pair(:tip("Mei"), :tip("Yi qi")))
  expect write(read(text, three)) == "(Dilong, (Mei, Yi qi))"
}

test "a tree has to name each species once" {
  expect refusal("(Dilong, Mei)") == "The tree leaves out Yi qi."
  expect refusal("((Dilong, Mei), (Mei, Yi qi))") == "Mei is in the tree more than once."
  expect refusal("(Dilong, (May, Yi qi))") == "“May” isn't a species in the table."
}

test "a tree has to be made of pairs" {
  expect refusal("") == "A name is missing at the end."
  expect refusal("(Dilong, Mei, Yi qi)")
    == "A pair has only two branches, but there's a third at “Yi qi)”."
  expect refusal("((Dilong), Mei)") == "A pair needs a comma and a second branch at “), Mei)”."
  expect refusal("(Dilong, (Mei, Yi qi)") == "A closing bracket is missing at the end."
  expect refusal("(Dilong, Mei), Yi qi")
    == "The tree has already ended. Check the brackets at “, Yi qi”."
  expect refusal("(".repeat(100_000)) == "There are too many opening brackets."
}

test "whatever is accepted has each species once, and reads back the same" (
  at: u8,
  cut: u8,
  piece: u8,
) {
  var pieces: List<Text> = ["(", "Dilong", ",", "(", "Mei", ",", "Yi qi", ")", ")"]
  pieces.insert(Int(at) % pieces.size, copy pieces[Int(piece) % pieces.size])
  _ = pieces.remove(Int(cut) % pieces.size)
  tree = read(pieces.join(""), three) catch _ { return }
  expect tree.species().sorted() == three
  expect read(write(tree), three) == tree
}

test "a huge tree is refused at its first repeated name, and the rest isn't read" {
  var huge = "mei"
  for _ in 0..18 { huge = "({huge},{huge})" }
  expect refusal("({huge}, Rex)") == "Mei is in the tree more than once."
}

// So no text has more of its names looked up than the table has species, plus one.
test "nothing after a repeated name is read" (picks: [u8; 4], leans_left: Bool, rest: Text) {
  listed = picks.map(it => copy three[Int(it) % three.size])
  at = [1, 2, 3].first_where(i => listed[..i].has(listed[i])) else never
  var text = if leans_left { "(".repeat(at) } else { "" }
  for i, name in listed[..at] {
    text.add(if not leans_left { "({name}," } else if i == 0 { "{name}," } else { "{name})," })
  }

  expect refusal("{text}{listed[at]},{rest}") == "{listed[at]} is in the tree more than once."
}
