// The table itself, with a row for each trait and a column for each species.
import browser
import fields
import extra/data_table
import extra/data_table/clipboard_text
import extra/data_table/grid
import widgets/toasts
import ../../share/forecast
import ../../share/matrix { Cell, Mark, Matrix }
import ../../share/scoring { Standing }
import ../../share/study { Study }
import ./marks { MarkIcon, MarkLabel }

data TraitRow { name: Text }
TraitRow is fields.Fields

// A species' column has its position as its field.
fn columns_for(matrix: Matrix) -> List<data_table.Column> {
  widest = matrix.traits.map(name => width_for(name, 300)).max() else 96
  var columns: List<data_table.Column> = [
    data_table.column("name", "Trait", width: widest + 24, cell_class: "wrap"),
  ]
  for i, name in matrix.species {
    columns.push(
      data_table.column(
        "{i}",
        name,
        width: width_for(name, 168),
        cell_class: "mark-cell",
        has_data: false,
      )
    )
  }

  columns
}

// A grid's columns don't fit themselves to their text, so this guesses how many pixels it takes.
// A name that needs more wraps.
fn width_for(name: Str, most: Int) -> data_table.Width { (name.size * 6 + 24).clamp(96, most) }

fn cell_at(matrix: Matrix, row: TraitRow, position: Int?) -> Cell? {
  Cell { species: try matrix.species.get(try position), trait_name: row.name }
}

// What's copied for each of a row's columns. `write` keeps a spreadsheet from running the name as a
// formula. It isn't given the marks, since it puts quotes round every cell of a row that has a "?".
fn texts_of(matrix: Matrix, row: TraitRow) -> List<Text> {
  (name, column) = (clipboard_text.write([[row.name]]).replace("\r\n", ""), matrix.column(row.name))
  [name] + matrix.species.map(species => Text(column.mark(species).code))
}

// How far the page and the table's own box are scrolled, across and down.
data Scroll { page: (F64, F64) = (0.0, 0.0), box: (F64, F64) = (0.0, 0.0) }

fn scroll_of(box: HTMLElement) -> Scroll {
  Scroll { page: (window.scroll_x, window.scroll_y), box: (box.scroll_left, box.scroll_top) }
}

fn Scroll.restore(self, box: HTMLElement) {
  window.scroll_to(@page.0, @page.1)
  box.scroll_to(@box.0, @box.1)
}

// `disputed` has the cells that have an open correction.
pub view TraitGrid(study: Study, standings: [Standing], disputed: Set<Cell>, on.pick: Cell) {
  live rows = study.matrix.traits.map(name => TraitRow { name })
  live columns = columns_for(study.matrix)
  live table = data_table.table(@rows, row => row.name, @columns, is_paged: false)
  live cursor = grid.cursor(@table, can_edit: (_, _) => false, on.open: pick_current(value))
  var shows_decisive = false
  var pressed_at = Scroll {}

  fn pick_current(row: TraitRow) {
    if cell_at(study.matrix, row, @cursor.cell.map(it => Int(it.column) - 1)) is some(cell) {
      on.pick(cell)
    }
  }

  fn adapt_pointer(box: HTMLElement) {
    // The grid scrolls to its cursor as soon as the pointer is pressed, which would have the click
    // end on another mark. So this undoes that, before it's drawn.
    box.on_mousedown(_ => @pressed_at = scroll_of(box), capture: true)
    box.on_mousedown(_ => @pressed_at.restore(box))

    // A tap's mousedown comes after its finger has lifted, so the grid would take the next tap for
    // the rest of a drag, and scroll to that.
    box.on_mouseup(_ => @cursor.end_drag())

    // The grid takes a double click for Enter, but the mark's button has already had both clicks.
    box.on_dblclick(event => event.stop_propagation(), capture: true)
  }

  // The grid would copy only a row's fields, and marks can't be those, since the species vary.
  fn take_over_copying(box: HTMLElement) {
    box.on_keydown(event => {
      if event.key is "c" | "C" and (event.ctrl_key or event.meta_key) and not event.alt_key {
        event.prevent_default()
        event.stop_propagation()
        copy_block()
      }
    }, capture: true)
  }

  action copy_block() {
    overlap if running

    block = @cursor.block else return
    positions = @cursor.lines[block.top..=block.bottom].filter_map(line => line.position())
    lines = @table.rows_at(positions)
      .map(row => texts_of(study.matrix, row)[block.left..=block.right].join("\t") + "\r\n")
    count = (lines.size * (block.right - block.left + 1)).with_noun("cell", "cells")
    is_copied = await Clipboard.write(lines.join(""))
    toasts.show(if is_copied { "Copied {count}" } else { "This browser wouldn't copy it." })
  }

  <div class="row grid-tools">
    <data_table.Search table={@table} label="Find a trait"/>
    <label>
      <input type="checkbox" role="switch" checked={edit @shows_decisive}/>
      "Shade marks that could change the lead"
    </label>
    <div class="row end muted">
      for mark in Mark.all key mark { <MarkLabel mark={mark}/> }
      if not disputed.is_empty() { <span><span class="flag"></span>" under review"</span> }
    </div>
  </div>
  <grid.Grid
    table={@table}
    cursor={@cursor}
    label="Traits"
    class="trait-grid pin-first"
    style.max-height="75vh"
    on.mount={
      adapt_pointer(element)
      take_over_copying(element)
    }
  >
    view cell(row, field) {
      if cell_at(study.matrix, row, field.to_int()) is some(cell) {
        <MarkButton
          cell={cell}
          mark={study.matrix.mark(cell)}
          is_disputed={disputed.has(cell)}
          is_decisive={@shows_decisive and forecast.is_decisive(study, standings, cell)}
          on.click={on.pick(cell)}
        />
      } else {
        {row.name}
      }
    }
  </grid.Grid>
}

// The grid has the keyboard, so these stay out of the Tab order.
view MarkButton(cell: Cell, mark: Mark, is_disputed: Bool, is_decisive: Bool, ...button) {
  live ending = if is_disputed { ", under review" } else { "" }

  <button
    class="plain"
    class.decisive={is_decisive}
    tabindex="-1"
    aria-label="{cell.species}, {cell.trait_name}: {mark.name}{@ending}"
    ...
  >
    <MarkIcon mark={mark}/>
    if is_disputed { <span class="flag"></span> }
  </button>
}
