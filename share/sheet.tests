import ./examples { cell }
import ./sketch { Sketch }

fn refusal(text: Str) -> Text {
  _ = read(text) catch e { return e.message }
  "accepted"
}

test "a table is read from CSV or from a spreadsheet's tabs, and a blank cell is unknown" {
  matrix = read(
    each(
      "Species,Wings,Beak\nMei,1,?\nYi qi,0,1",
      "\tWings\tBeak\r\nMei\tPresent\t\r\n\r\n Yi qi \tabsent\t1\r\n\t\t\r\n",
      "Species;Wings;Beak\nMei;1;unknown\nYi qi;0;1\n",
    )
  )

  expect matrix.species == ["Mei", "Yi qi"] and matrix.traits == ["Wings", "Beak"]
  expect matrix.mark(cell("Mei", "Wings")) == :present
  expect matrix.mark(cell("Mei", "Beak")) == :unknown
  expect matrix.mark(cell("Yi qi", "Wings")) == :absent
}

test "a mistake is pointed out" {
  expect refusal("").starts_with("Enter a row of trait names")
  expect refusal(",Wings\nMei,-\nYi,1") == "Mei has “-” for Wings. Use 1, 0 or ?."
  expect refusal(",Wings,Beak\nMei,1\nYi,1,0") == "Mei has 1 mark, but needs 2."
  expect refusal(",Wings,wings\nMei,1,1\nYi,1,0") == "“wings” is in the table twice."
  expect refusal(",Wings\nYi qi,1\nYi_qi,0") == "“Yi_qi” is in the table twice."
  expect refusal(",Wings,\nMei,1,1\nYi,1,0")
    == "Column 3 needs a trait's name, of up to 80 characters."
  expect refusal(",Wings\nMei (young),1\nYi,0").starts_with("“Mei (young)” can't name a species.")
  expect refusal(",Wings\n" + "Mei,1\n".repeat(51))
    == "A table can have up to 50 species and 100 traits."
}

test "no text makes the reader panic" (text: Text) { _ = refusal(",Wings\nMei,1\n{text}") }

test "any table reads back with each mark in its place" (sketch: Sketch, writes_gaps: Bool) {
  matrix = sketch.study().matrix
  var text = "Species\t{matrix.traits.join("\t")}"
  for species in matrix.species {
    text.add("\n{species}")
    for trait_name in matrix.traits {
      mark = matrix.mark(cell(species, trait_name))
      text.add(if mark is :unknown and not writes_gaps { "\t" } else { "\t{mark.code}" })
    }
  }

  pasted = read(text)
  expect pasted.species == matrix.species and pasted.traits == matrix.traits
  expect matrix.cells().all(it => pasted.mark(it) == matrix.mark(it))
}

// A spreadsheet copies a cell of one line just as it is, whatever punctuation it has.
table Word | text: Str {
  plain    | "tail"
  inches   | `5"`
  quoted   | `"sickle"`
  comma    | "long,"
  list     | "a;b|c"
  chinese  | "“羽”"
}

table Padding | text: Str {
  nothing     | ""
  space       | " "
  no_break    | "\u{a0}"
  wide        | "\u{3000}"
  zero_width  | "\u{200b}"
}

test "any cells that are copied from a spreadsheet read as they're shown" (
  words: [Word; 2],
  mark: Mark,
  padding: Padding,
) {
  trait_name = "{words[0].text} {words[1].text} claw"
  code = if mark is :unknown { "" } else { mark.code }
  matrix = read("Species\t{trait_name}\nMei\t1\nYi\t{padding.text}{code}{padding.text}")
  expect matrix.traits == [trait_name] and matrix.mark(cell("Yi", trait_name)) == mark
}

test "a spreadsheet's cells may have quotes, or a space that isn't ASCII" {
  (trait_name, gap) = each((`Propatagium ("wing skin")`, ""), ("Wings", "\u{3000}"))
  matrix = read("Species\t{trait_name}\nMei\t1\nYi\t{gap}")
  expect matrix.traits == [trait_name] and matrix.mark(cell("Yi", trait_name)) == :unknown
}

table Spelling | text: Str {
  one          | "1"
  zero         | "0"
  query        | "?"
  blank        | ""
  present      | "Present"
  absent       | "absent"
  unknown      | "UNKNOWN"
}

// Whatever passes for a species' row further down mustn't pass for the headings at the top.
test "a species' row is never taken for the headings, and one real name is enough" (
  cells: [(Spelling, Padding); 4],
) {
  (width, separator) = (each(1..5), each(",", "\t", ";"))
  codes = cells[..width].map(((code, padding)) => "{separator}{padding.text}{code.text}").join("")
  rows = "Mei{codes}\nYi{codes}"
  for headless in ["{rows}\nDilong{codes}", rows] {
    expect refusal(headless).starts_with("The first row must name the traits")
  }

  var headings: List<Text> = ["1", "0", "?"]
  headings.truncate(width - 1)
  headings.insert(width / 2, "Wings")
  matrix = read("Species{separator}{headings.join(separator)}\n{rows}")
  expect matrix.species == ["Mei", "Yi"] and matrix.traits == headings
}

// ## One species' row

fn outline(traits: [Text]) -> Matrix { Matrix { species: ["Mei", "Yi"], traits } }

const four_traits: List<Text> = ["Wings", "Crest", "Claws", "Beak"]

fn meis(text: Str) -> List<(Text, Mark)> { read_row(text, outline(four_traits), "Mei").into_list() }

fn row_refusal(text: Str) -> Text {
  _ = meis(text) catch e { return e.message }
  "accepted"
}

test "a row may have any of the traits, in any order, with names spelled as they may be elsewhere" {
  pasted = each(
    "Species,Beak,'wings',CREST\nmei,1,0,",
    "\t Beak\tWings\u{200b}\tCrest\r\n\r\n'Mei' \tPresent\tabsent\t\r\n",
    "Mei;Beak;Wings;Crest\nMei;1;0;?\n",
  )

  expect meis(pasted) == [("Beak", :present), ("Wings", :absent), ("Crest", :unknown)]
}

test "a mistake in a row is pointed out" {
  for short in ["", "Species,Beak", "Species\nMei"] {
    expect row_refusal(short) == "Enter a row of trait names, and a row for Mei."
  }

  expect row_refusal(",Beak\nYi,1") == "That row is for “Yi”, and not Mei."
  expect row_refusal(",Beak\nRex,1") == "That row is for “Rex”, and not Mei."
  expect row_refusal(",Beak\nMei,1\n{each("Yi", "Mei")},1")
    == "That has 2 rows of marks. Paste just one, for Mei."
  expect row_refusal(",Beak,Horns\nMei,1,?") == "“Horns” isn't a trait in the table."
  expect row_refusal(",Beak,\nMei,1,") == "Column 3 needs a trait's name."
  expect row_refusal(",Beak,beak\nMei,1,1") == "“Beak” is in the headings twice."
  expect row_refusal(",Beak,Wings\nMei,1,-") == "Mei has “-” for Wings. Use 1, 0 or ?."
  expect row_refusal(",Beak,Wings\nMei,1") == "Mei has 1 mark, but needs 2."
  expect row_refusal(",Beak\nMei,1,0") == "Mei has 2 marks, but needs 1."
  expect row_refusal("Mei,1,0").starts_with("The first row must name the traits")
}

test "a trait that's called 1 can be pasted alone, but another species' row isn't its heading" {
  matrix = outline(["Wings", "1"])
  expect read_row("Species,1\nMei,0", matrix, "Mei").into_list() == [("1", :absent)]
  expect read_row("Yi,1\nMei,0", matrix, "Mei") fails Unreadable { .. }
}

test "no text makes a row's reader panic" (text: Text) {
  _ = (row_refusal(text), row_refusal(",Beak\n{text}"), row_refusal("{text}\nMei,1"))
}

test "any row reads back, however its marks are spelled and padded" (
  cells: [(Spelling, Padding); 4],
) {
  (separator, traits) = (each(",", "\t", ";"), four_traits.reversed())
  codes = cells.map(((code, padding)) => "{padding.text}{code.text}")
  marks = meis("Species{separator}{traits.join(separator)}\nMei{separator}{codes.join(separator)}")
  expect marks.map(it => copy it.0) == traits
  for i, (code, _) in cells {
    expect marks[i].1 == match code {
      :one | :present => :present
      :zero | :absent => :absent
      :query | :blank | :unknown => :unknown
    }
  }
}
