// Breaks each tree's score down by trait, to show which traits tell the trees apart.
import fields
import extra/data_table
import ../../share/fitch
import ../../share/study { Study }

// `counts` has a number for each tree, and `spread` is the gap between the highest and the lowest.
data TraitCounts { name: Text, counts: List<Int>, spread: Int }
TraitCounts is fields.Fields

fn counts_for(study: Study, name: Str) -> TraitCounts {
  counts = study.candidates.map(it => Int(fitch.fewest_changes(it.tree, study.matrix.column(name))))
  TraitCounts { name, spread: (counts.max() else 0) - (counts.min() else 0), counts }
}

// A tree's column has its position as its field.
fn columns_for(study: Study) -> List<data_table.Column> {
  var columns: List<data_table.Column> = [data_table.column("name", "Trait", cell_class: "wrap")]
  for i, candidate in study.candidates {
    columns.push(data_table.column("{i}", candidate.name, numeric: true, has_data: false))
  }

  columns.push(data_table.column("spread", "Difference"))
  columns
}

pub view ScoresByTrait(study: Study) {
  live rows = study.matrix.traits.map(name => counts_for(study, name))
  live columns = columns_for(study)
  live table = data_table.table(@rows, row => row.name, @columns, default_sort: "-spread")

  <data_table.Table table={@table} label="Changes by trait" cards={false}>
    view cell(row, field) {
      if field.to_int() is some(position) and row.counts.get(position) is some(count) {
        if row.spread > 0 and row.counts.min() == count {
          <span class="badge success">"{count}"</span>
        } else {
          "{count}"
        }
      } else if field == "name" {
        <a href="/trees?tracing={row.name}#top">{row.name}</a>
      } else {
        <span class="muted">"{row.spread}"</span>
      }
    }
  </data_table.Table>
  if @table.page_count > 1 { <data_table.Footer table={@table}/> }
}
