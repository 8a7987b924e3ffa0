// Every trait of one species, with its mark in the table and the one that the author has set.
import fields
import extra/data_table { Query }
import ../../share/matrix { Mark, Matrix, max_traits }
import ../../share/worksheet { Worksheet }
import ./marks { MarkLabel }

data EntryRow { name: Text, position: Int }
EntryRow is fields.Fields

// `flagged` has the traits whose marks the author has been told have changed.
pub view EntriesTable(edit sheet: Worksheet, matrix: Matrix, flagged: [Text]) {
  var query = Query { page_size: max_traits }
  var shows_all = true
  live changed = @sheet.changes(matrix).by_trait
  live all_rows =
    List.filled_by(matrix.traits.size, i => EntryRow { name: matrix.traits[i], position: i })
  live rows = @all_rows.filter(row => @shows_all or @changed.has(row.name))
  live columns = [
    data_table.column("name", "Trait", sortable: false, cell_class: "wrap"),
    data_table.column("now", "In the table", has_data: false),
    data_table.column("new", "New mark", has_data: false),
  ]
  live table = data_table.table(@rows, row => row.name, @columns, @query, on.query: @query = value)

  <div class="row grid-tools">
    <data_table.Search table={@table} label="Find a trait"/>
    <label>
      <input type="checkbox" role="switch" checked={edit @shows_all}/>"Show unchanged marks"
    </label>
    <strong class="end change-count" role="status">
      "{@changed.size.with_noun("mark", "marks")} would change"
    </strong>
  </div>
  <data_table.Table
    table={@table}
    label="Marks"
    empty="No mark would change."
    class="entries"
    style.max-height="60vh"
  >
    view cell(row, field) {
      match field {
        "name" => <span class.changed={@changed.has(row.name)}>{row.name}</span>
        "now" => {
          <MarkLabel mark={@sheet.in_table(matrix, row.name)}/>
          if flagged.has(row.name) { " " <span class="badge warning">"Changed"</span> }
        }
        else => <MarkChoice
          row={row}
          chosen={@sheet.mark(matrix, row.name)}
          on.choose={@sheet.set(matrix, row.name, value)}
        />
      }
    }
  </data_table.Table>
}

// Radio buttons take one Tab a row, where buttons would take three.
view MarkChoice(row: EntryRow, chosen: Mark, on.choose: Mark) {
  <div class="row mark-choice" role="radiogroup" aria-label={row.name}>
    for mark in Mark.all key mark {
      <label>
        <input
          type="radio"
          name="mark-{row.position}"
          aria-label="{row.name}: {mark.name}"
          checked={mark == chosen}
          on.change={on.choose(mark)}
        />
        {mark.name}
      </label>
    }
  </div>
}
