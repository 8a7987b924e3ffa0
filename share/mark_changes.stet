// What a correction changes. Its shape allows only one species, and each trait only once.
import ./matrix { Cell, Mark, Matrix }
import ./review { Change }
import ./study { Study }

pub data Shift { from: Mark, to: Mark }

pub data MarkChanges { species: Text, by_trait: Map<Text, Shift> }

// A correction of one mark is just the smallest case of a correction.
pub fn MarkChanges.only(change: Change) -> MarkChanges {
  var by_trait = Map<Text, Shift>()
  by_trait[change.cell.trait_name] = Shift { from: change.from, to: change.to }
  MarkChanges { species: change.cell.species, by_trait }
}

// The correction that would give this one cell of the table that mark.
pub fn MarkChanges.setting(matrix: Matrix, cell: Cell, to: Mark) -> MarkChanges {
  claim result.at(cell) == Shift { from: matrix.mark(cell), to }
  claim every other: Cell { other == cell or result.at(other) is none }

  MarkChanges.only(Change { cell, from: matrix.mark(cell), to })
}

pub fn MarkChanges.cell(self, trait_name: Str) -> Cell { Cell { species: @species, trait_name } }

pub fn MarkChanges.list(self) -> List<Change> {
  @by_trait.map((name, shift) => Change { cell: @cell(name), from: shift.from, to: shift.to })
}

// What it does to this cell, if anything.
pub fn MarkChanges.at(self, cell: Cell) -> Shift? {
  if cell.species != @species { return none }
  try @by_trait.get(cell.trait_name)
}

pub fn MarkChanges.shares_a_mark_with(self, other: MarkChanges) -> Bool {
  @species == other.species and @by_trait.any((name, _) => other.by_trait.has(name))
}

// The changes that would put each of these marks back.
pub fn MarkChanges.reversed(self) -> MarkChanges {
  claim result.species == @species
  claim every name: Text { result.by_trait.has(name) == @by_trait.has(name) }
  claim every name, shift in @by_trait {
    result.by_trait.get(name) == Shift { from: shift.to, to: shift.from }
  }

  var by_trait = Map<Text, Shift>()
  for name, shift in @by_trait { by_trait[name] = Shift { from: shift.to, to: shift.from } }
  MarkChanges { species: @species, by_trait }
}

pub fn MarkChanges.made_in(self, study: Study) -> Study {
  claim every name, shift in @by_trait {
    result.matrix.mark(Cell { species: @species, trait_name: name }) == shift.to
  }

  claim every other: Cell {
    (other.species == @species and @by_trait.has(other.trait_name))
      or result.matrix.mark(other) == study.matrix.mark(other)
  }

  claim result.matrix.species == study.matrix.species
  claim result.matrix.traits == study.matrix.traits
  claim result.candidates == study.candidates and result.is_open == study.is_open

  var changed = study
  for name, shift in @by_trait { changed.matrix.set(@cell(name), shift.to) }
  changed
}
