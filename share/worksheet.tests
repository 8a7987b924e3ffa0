import ./examples { cell, small_study }
import ./review { Change }

fn dilongs(trait_name: Str, from: Mark, to: Mark) -> Change {
  Change { cell: cell("Dilong", trait_name), from, to }
}

test "only the marks that differ from the table are changes, in the table's order" {
  matrix = small_study().matrix
  var sheet = Worksheet(matrix, "Dilong")
  sheet.set(matrix, "Beak", :unknown)
  sheet.set(matrix, "Claws", :present)
  sheet.set(matrix, "Crest", :absent)
  sheet.set(matrix, "Claws", :unknown)
  sheet.set(matrix, "Wings", :absent)
  expected = [dilongs("Crest", :unknown, :absent), dilongs("Beak", :absent, :unknown)]
  expect sheet.changes(matrix).list() == expected and sheet.as_written(matrix).list() == expected
}

test "a mark that isn't set follows the table, and one that is stays" {
  was = small_study()
  var sheet = Worksheet(was.matrix, "Dilong")
  sheet.set(was.matrix, "Crest", :present)
  sheet.set(was.matrix, "Wings", :absent)
  now = was
    .with_mark(cell("Dilong", "Crest"), :absent)
    .with_mark(cell("Dilong", "Wings"), :present).matrix
  expect sheet.mark(now, "Wings") == :present
  expect sheet.changes(now).list() == [dilongs("Crest", :absent, :present)]
  expect sheet.as_written(now).list() == [dilongs("Crest", :unknown, :present)]

  sheet.catch_up(Map.of_pairs([("Crest", :absent)]))
  expect sheet.as_written(now) == sheet.changes(now)
  sheet.catch_up(Map.of_pairs([("Crest", :present)]))
  expect sheet.as_written(now).by_trait.is_empty()
}

test "a trait that's added meanwhile can be set too" {
  var sheet = Worksheet(small_study().matrix, "Dilong")
  grown = small_study().with_trait("Tail").matrix
  sheet.set(grown, "Tail", :present)
  expect sheet.as_written(grown).list() == [dilongs("Tail", :unknown, :present)]
}

test "a paste replaces the entries that it has a known mark for, and is compared with the table" {
  matrix = small_study().matrix
  var sheet = Worksheet(matrix, "Dilong")
  for name in matrix.traits { sheet.set(matrix, name, :present) }
  row: Map<Text, Mark> = Map.of_pairs([("Wings", :absent), ("Crest", :unknown), ("Beak", :present)])
  expect sheet.paste(matrix, row) == Tally { differ: 1, agree: 1, skipped: 1 }
  expect sheet.changes(matrix).by_trait.keys() == ["Crest", "Claws", "Beak"]
}
