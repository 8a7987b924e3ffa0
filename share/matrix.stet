// The table of species and their traits.

// The whole table is sent to every screen and scored there, so it has to stay small.
pub const max_species = 50
pub const max_traits = 100

// `code` is how a mark is written in a spreadsheet or a NEXUS file.
pub table Mark | code: Str {
  present      | "1"
  absent       | "0"
  unknown      | "?"
}

// One trait's marks, by species.
pub data Column { marks: Map<Text, Mark> = Map() }

pub fn Column.mark(self, species: Str) -> Mark {
  // A mark that nobody has entered is unknown, and not absent.
  claim if @marks.get(species) is some(entered) { result == entered } else { result == :unknown }

  @marks.get(species) else :unknown
}

pub data Cell { species: Text, trait_name: Text }

// The lists give the order in which things are shown. A trait has no column until one of its marks
// is entered, so adding a species or a trait leaves `columns` as it was.
pub data Matrix {
  species: List<Text> = [],
  traits: List<Text> = [],
  columns: Map<Text, Column> = Map(),
}

pub fn Matrix.cells(self) -> List<Cell> {
  @traits.flat_map(trait_name => @species.map(species => Cell { species, trait_name }))
}

pub fn Matrix.has(self, cell: Cell) -> Bool {
  @species.has(cell.species) and @traits.has(cell.trait_name)
}

// A mark that outlived its species or trait would come back if that name were added again.
pub fn Matrix.has_no_stray_marks(self) -> Bool {
  claim if result { @is_blank_outside() }

  @columns.all(
    (name, column) => @traits.has(name) and column.marks.all((species, _) => @species.has(species))
  )
}

pub spec fn Matrix.is_blank_outside(self) -> Bool {
  opaque

  every cell: Cell { @has(cell) or @mark(cell) == :unknown }
}

// A trait that's listed twice would count twice in a score.
pub fn Matrix.has_no_repeats(self) -> Bool { are_distinct(@species) and are_distinct(@traits) }

fn are_distinct(names: [Text]) -> Bool { names.all(name => names.count(it => it == name) == 1) }

pub fn Matrix.mark(self, cell: Cell) -> Mark {
  // Every other claim reads the table through this, so this one is about what's saved.
  claim if @columns.get(cell.trait_name) is some(column) {
    result == column.mark(cell.species)
  } else {
    result == :unknown
  }

  @column(cell.trait_name).mark(cell.species)
}

pub fn Matrix.set(edit self, cell: Cell, mark: Mark) {
  claim @mark(cell) == mark
  claim every other: Cell { other == cell or @mark(other) == (old self).mark(other) }

  var column = copy @column(cell.trait_name)
  column.marks[cell.species] = mark
  @columns[cell.trait_name] = column
}

const no_marks = Column {}

pub fn Matrix.column(self, trait_name: Str) -> read Column {
  from self

  claim every species: Text { result.mark(species) == @mark(Cell { species, trait_name }) }

  @columns.get(trait_name) else no_marks
}

test "a mark is unknown until it's entered" {
  var matrix = Matrix { species: ["Mei", "Yi"], traits: ["Beak"] }
  matrix.set(Cell { species: "Mei", trait_name: "Beak" }, :absent)
  expect matrix.mark(Cell { species: "Mei", trait_name: "Beak" }) == :absent
  expect matrix.mark(Cell { species: "Yi", trait_name: "Beak" }) == :unknown
}
