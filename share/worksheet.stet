// A correction of many marks, while it's being written. The table can change meanwhile, so this
// holds only the marks that its author has set, and the rest follow the table.
import ./mark_changes { MarkChanges, Shift }
import ./matrix { Cell, Mark, Matrix }

// Both maps are by trait. `seen` has the marks as they were when the author began, or was last
// told.
pub type Worksheet {
  pub readonly species: Text,
  seen: Map<Text, Mark>,
  entries: Map<Text, Mark> = Map(),
}

pub fn Worksheet.new(matrix: Matrix, species: Str) -> Worksheet {
  seen = Map.of(matrix.traits, name => (name, matrix.mark(Cell { species, trait_name: name })))
  Worksheet { species, seen }
}

// Starts with those of `earlier`'s marks that still differ from the table.
pub fn Worksheet.again(matrix: Matrix, earlier: MarkChanges) -> Worksheet {
  var sheet = Worksheet(matrix, earlier.species)
  for name, shift in earlier.by_trait { sheet.set(matrix, name, shift.to) }
  sheet
}

pub fn Worksheet.in_table(self, matrix: Matrix, trait_name: Str) -> Mark {
  matrix.mark(Cell { species: @species, trait_name })
}

// What the form shows for this trait.
pub fn Worksheet.mark(self, matrix: Matrix, trait_name: Str) -> Mark {
  @entries.get(trait_name) else @in_table(matrix, trait_name)
}

pub fn Worksheet.set(edit self, matrix: Matrix, trait_name: Str, mark: Mark) {
  if mark == @in_table(matrix, trait_name) {
    @entries.swap_remove(trait_name)
  } else {
    @entries[trait_name] = mark
  }
}

// How a paste's cells compared with the table.
pub data Tally { differ: Int, agree: Int, skipped: Int }

// An unknown in `row` means that the specimen doesn't show the trait, so it leaves that entry
// alone.
pub fn Worksheet.paste(edit self, matrix: Matrix, row: Map<Text, Mark>) -> Tally {
  claim every name: Text {
    if row.get(name) is some(mark) and mark != :unknown {
      @mark(matrix, name) == mark
    } else {
      @entries.get(name) == (old self).entries.get(name)
    }
  }

  // The harm to rule out is that a gap in one specimen erases what another has shown.
  claim every name: Text {
    if @entries.get(name) == :unknown { (old self).entries.get(name) == :unknown }
  }

  for name, mark in row {
    if mark != :unknown { @set(matrix, name, mark) }
  }

  skipped = row.count((_, mark) => mark == :unknown)
  agree = row.count((name, mark) => mark != :unknown and mark == @in_table(matrix, name))
  Tally { differ: row.size - skipped - agree, agree, skipped }
}

// What it would change in the table as it stands.
pub fn Worksheet.changes(self, matrix: Matrix) -> MarkChanges {
  var by_trait = Map<Text, Shift>()
  for name in matrix.traits {
    shift = Shift { from: @in_table(matrix, name), to: @mark(matrix, name) }
    if shift.to != shift.from { by_trait[name] = shift }
  }

  MarkChanges { species: @species, by_trait }
}

// Each entry, from the mark that its author saw, so that the server can tell which have changed.
pub fn Worksheet.as_written(self, matrix: Matrix) -> MarkChanges {
  claim result.species == @species
  claim every name, shift in result.by_trait { @entries.get(name) == shift.to }
  claim every name in matrix.traits { result.by_trait.has(name) == @entries.has(name) }

  var by_trait = Map<Text, Shift>()
  for name in matrix.traits {
    to = @entries.get(name) else continue

    // A trait that has been added since began as unknown.
    by_trait[name] = Shift { from: @seen.get(name) else :unknown, to }
  }

  MarkChanges { species: @species, by_trait }
}

// The author has been told what these marks are now, so they won't stop them again.
pub fn Worksheet.catch_up(edit self, marks: Map<Text, Mark>) {
  for name, mark in marks {
    @seen[name] = mark
    if @entries.get(name) == mark { @entries.swap_remove(name) }
  }
}
