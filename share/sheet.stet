// Reads a table that's pasted from a spreadsheet. Its first row names the traits, and each later
// row is a species.
import csv
import ./matrix { Cell, Mark, Matrix, max_species, max_traits }
import ./names { SpeciesName, Title }
import ./new_names
import ./visible

pub data Unreadable { message: Text }

pub fn read(text: Str) -> Matrix {
  rows = rows_of(text)
  if rows.first() is some(top) { check_has_headings(top) }
  if rows.size < 3 or rows[0].size < 2 {
    fail Unreadable {
      message: "Enter a row of trait names, and a row for each of two or more species.",
    }
  }

  if rows.size - 1 > max_species or rows[0].size - 1 > max_traits {
    fail Unreadable {
      message: "A table can have up to {max_species} species and {max_traits} traits.",
    }
  }

  var matrix = Matrix { traits: read_traits(rows[0][1..]) }
  for row in rows[1..] { add_row(edit matrix, row) }
  matrix
}

// Reads headings for any of `matrix`'s traits, and one row for `species`. Returns the marks by
// trait, as the table spells it.
pub fn read_row(text: Str, matrix: Matrix, species: Str) -> Map<Text, Mark> {
  rows = rows_of(text)

  // A trait may be called "1", so a first row of marks is only refused here if it names a species.
  if rows.first() is some(top) and names.find(matrix.species, top[0].trim()) is not none {
    check_has_headings(top)
  }

  if rows.size < 2 or rows[0].size < 2 {
    fail Unreadable { message: "Enter a row of trait names, and a row for {species}." }
  }

  if rows.size > 2 {
    fail Unreadable {
      message: "That has {rows.size - 1} rows of marks. Paste just one, for {species}.",
    }
  }

  named = rows[1][0].trim()
  if names.find(matrix.species, named) != species {
    fail Unreadable { message: "That row is for “{named.first_bytes(160)}”, and not {species}." }
  }

  read_marks(species, find_traits(rows[0][1..], matrix.traits), rows[1][1..])
}

fn find_traits(headings: [Text], listed: [Text]) -> List<Text> {
  var traits = List<Text>()
  for i, heading in headings {
    if not visible.shows_anything(heading) {
      fail Unreadable { message: "Column {i + 2} needs a trait's name." }
    }

    name = names.find(listed, heading.trim()) else fail Unreadable {
      message: "“{heading.trim().first_bytes(320)}” isn't a trait in the table.",
    }

    if traits.has(name) {
      fail Unreadable { message: "“{name}” is in the headings twice." }
    }

    traits.push(name)
  }

  traits
}

fn check_has_headings(top: [Text]) {
  if top.size > 1 and top[1..].all(it => read_mark(it) is not none) {
    fail Unreadable {
      message: "The first row must name the traits, but it has only marks or blanks.",
    }
  }
}

fn rows_of(text: Str) -> List<List<Text>> {
  separator: csv.Separator = if text.has('\t') { '\t' } else { csv.guess_separator(text) }

  // A spreadsheet copies a cell that has quotes just as it is, and doesn't escape them as CSV does.
  leniency = csv.Leniency { quotes: if separator == '\t' { :allow_stray } else { :strict } }
  rows = csv.rows(csv.repair(text, separator, leniency), separator) catch e {
    fail Unreadable { message: "Line {e.line} can't be read: {e.kind.message()}." }
  }

  rows.filter(row => row.any(cell => not cell.is_blank()))
}

fn read_traits(headings: [Text]) -> List<Text> {
  var traits = List<Text>()
  for i, heading in headings {
    name = Title.of(heading.trim()) else fail Unreadable {
      message: "Column {i + 2} needs a trait's name, of up to 80 characters.",
    }

    check_name(name, traits)
    traits.push(name)
  }

  traits
}

fn add_row(edit matrix: Matrix, row: [Text]) {
  species = SpeciesName.of(row[0].trim()) else fail Unreadable {
    message: "“{row[0].first_bytes(80)}” can't name a species. Use up to 40 characters, with no brackets, commas, colons or semicolons.",
  }

  check_name(species, matrix.species)
  marks = read_marks(species, matrix.traits, row[1..])
  matrix.species.push(species)
  for trait_name, mark in marks { matrix.set(Cell { species, trait_name }, mark) }
}

fn read_marks(species: Str, traits: [Text], codes: [Text]) -> Map<Text, Mark> {
  if codes.size != traits.size {
    fail Unreadable {
      message: "{species} has {codes.size.with_noun("mark", "marks")}, but needs {traits.size}.",
    }
  }

  var marks = Map<Text, Mark>()
  for i, code in codes {
    marks[traits[i]] = read_mark(code) else fail Unreadable {
      message: "{species} has “{code.first_bytes(20)}” for {traits[i]}. Use 1, 0 or ?.",
    }
  }

  marks
}

fn read_mark(cell: Str) -> Mark? { mark_for(visible.words(cell).lower_ascii()) }

// A dash is refused, since some people write it for absent and others for not applicable.
table mark_for(code: Str) -> Mark? {
  "1" or "present"       => :present
  "0" or "absent"        => :absent
  "?" or "unknown" or "" => :unknown
  else                   => none
}

fn check_name(name: Str, earlier: [Text]) {
  if new_names.refusal(:pasted_cell, name, earlier) is some(message) { fail Unreadable { message } }
}
