// Lists a correction's marks. While it's open, each has what it alone would do to the scores.
import browser
import fields
import icons { Icon }
import extra/data_table { Query }
import ../../share/mark_changes { MarkChanges }
import ../../share/matrix { max_traits }
import ../../share/review { Change }
import ./marks { MarkChange }

// `moves` has a number for each tree, or is empty once the correction has closed.
data MarkRow { name: Text, change: Change, moves: List<Int> }
MarkRow is fields.Fields

fn MarkRow.is_even(self) -> Bool { @moves.min() == @moves.max() }

fn rows_for(changes: MarkChanges, moves: Map<Text, List<Int>>) -> List<MarkRow> {
  rows = changes.list().map(change => {
    name = change.cell.trait_name
    MarkRow { name, change, moves: moves.get(name) else [] }
  })

  rows.sorted_by(row => row.is_even())
}

// A tree's column has its position as its field.
fn columns_for(trees: [Text]) -> List<data_table.Column> {
  var columns: List<data_table.Column> = [
    data_table.column("name", "Trait", sortable: false, cell_class: "wrap"),
    data_table.column("shift", "Change", has_data: false),
  ]
  for i, name in trees {
    columns.push(data_table.column("{i}", name, numeric: true, has_data: false))
  }

  columns
}

// What the table's box has to be scrolled to show.
data OutOfView { rows_below: Int = 0, has_more_columns: Bool = false }

// Scrolling can stop a fraction of a pixel short of the end.
const slack = 2.0

fn out_of_view(box: HTMLElement) -> OutOfView {
  edge = box.get_bounding_client_rect().top + F64(box.client_height)
  rows = box.query_selector_all("tbody tr")
  OutOfView {
    rows_below: rows.count(row => row.get_bounding_client_rect().bottom > edge + slack),
    has_more_columns: F64(box.scroll_width - box.client_width) > box.scroll_left + slack,
  }
}

// `moves` is by trait, and `trees` names the trees that it has a number for.
pub view CorrectionMarks(changes: MarkChanges, moves: Map<Text, List<Int>>, trees: [Text]) {
  live rows = rows_for(changes, moves)
  live columns = columns_for(trees)
  live table = data_table.table(@rows, row => row.name, @columns, Query { page_size: max_traits })
  var unseen = OutOfView {}

  fn watch(box: HTMLElement) {
    box.on_scroll(_ => @unseen = out_of_view(box))
    observer = ResizeObserver(_ => @unseen = out_of_view(box))
    observer.observe(box)
    if box.query_selector("table") is some(content) { observer.observe(content) }
  }

  <div class="stack">
    if not trees.is_empty() {
      <p class="muted">
        "What each mark alone would do to each tree's score. Those that move the trees by different amounts come first."
      </p>
    }
    <data_table.Table
      table={@table}
      label="Its marks"
      cards={false}
      class="marks-table pin-first"
      style.max-height="55vh"
      on.mount={watch(element)}
    >
      view cell(row, field) {
        if field.to_int() is some(position) and row.moves.get(position) is some(move) {
          <span class="move" class.muted={move == 0 or row.is_even()}>{signed(move)}</span>
        } else if field == "name" {
          <a href="/trees?tracing={row.name}">{row.name}</a>
        } else if field == "shift" {
          <MarkChange change={row.change}/>
        }
      }
    </data_table.Table>
    <p class="row more-marks">
      if @unseen.rows_below > 0 {
        <span>
          <Icon name={icons.arrow_down}/>
          "Scroll for {@unseen.rows_below.with_noun("more mark", "more marks")}"
        </span>
      }
      if @unseen.has_more_columns {
        <span class="end">"More columns"<Icon name={icons.arrow_right}/></span>
      }
    </p>
  </div>
}

fn signed(move: Int) -> Text {
  if move > 0 { "+{move}" } else if move < 0 { "−{-move}" } else { "0" }
}
