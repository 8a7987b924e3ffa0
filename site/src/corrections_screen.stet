// The list of corrections.
import fields
import extra/data_table
import widgets/relative_time { RelativeTime }
import widgets/tabs
import ../../share/forecast
import ../../share/scoring { Standing }
import ../../share/study { Study }
import ../../src/corrections { Summary }
import ../../src/overview
import ./layout { Shell }
import ./marks { MarkChange }
import ./status_badge { StatusBadge }

table Shelf | label: Str          | when_empty: Str {
  open      | "Open"              | "Nothing is open. To propose a correction, choose a mark in the table."
  to_review | "For you to review" | "Nothing is waiting for your review."
  closed    | "Closed"            | "No correction has been closed yet."
}

fn Shelf.holds(self, summary: Summary) -> Bool {
  match self {
    :open => summary.status is :open
    :to_review => summary.awaits_my_review
    :closed => summary.status is not :open
  }
}

view CorrectionsScreen(edit shelf: Shelf = :open) at "/corrections" in Shell {
  live team = await Server.overview.get()
  live summaries = await Server.corrections.list()

  <title>"Corrections"</title>
  <header>
    <hgroup>
      <h1>"Corrections"</h1>
      <p>
        "Each needs one reviewer other than its author, or two if it would change which tree leads."
      </p>
    </hgroup>
  </header>
  <tabs.Tabs
    id="shelves"
    aria-label="Which corrections"
    items={Shelf.all}
    selected={@shelf}
    on.select={@shelf = value}
  >
    view label(choice) {
      "{choice.label} ({@summaries.count(it => choice.holds(it))})"
    }
  </tabs.Tabs>
  <tabs.Panel id="shelves">
    <CorrectionsTable
      key={@shelf}
      summaries={@summaries.filter(it => @shelf.holds(it))}
      study={@team.study}
      empty={@shelf.when_empty}
    />
  </tabs.Panel>
}

data Row { summary: Summary }
Row is fields.Fields

view CorrectionsTable(summaries: [Summary], study: Study, empty: Str) {
  live standings = scoring.standings(study)
  live columns = [
    data_table.column("summary.change.cell.species", "Mark", cell_class: "wrap", also_shows: [
      "summary.change.cell.trait_name", "summary.specimen",
    ]),
    data_table.column("change", "Change", has_data: false),
    data_table.column("summary.author", "Author"),
    data_table.column("summary.proposed_at", "Proposed"),
    data_table.column("summary.status", "Status"),
  ]
  live rows = summaries.map(summary => Row { summary })
  live table = data_table.table(@rows, row => "{row.summary.number}", @columns)

  <data_table.DataTable table={@table} label="List of corrections" empty={empty}>
    view cell(row, field) {
      summary = row.summary
      match field {
        "change" => <MarkChange change={summary.change}/>
        "summary.author" => "{summary.author}"
        "summary.proposed_at" => <RelativeTime at={summary.proposed_at} is_past={true}/>
        "summary.status" => <Progress summary={summary} study={study} standings={@standings}/>
        else => <Subject summary={summary}/>
      }
    }
  </data_table.DataTable>
}

view Subject(summary: Summary) {
  <div class="subject">
    <a class="row-link" href="/corrections/{summary.number}">
      <i>{summary.change.cell.species}</i>": {summary.change.cell.trait_name}"
    </a>
    <small class="muted">"No. {summary.number} · {summary.specimen}"</small>
  </div>
}

view Progress(summary: Summary, study: Study, standings: [Standing]) {
  live effect = forecast.effect(study, standings, summary.change.cell, summary.change.to)

  <div class="row progress-badges">
    <StatusBadge summary={summary} needed={@effect.reviewers_needed()}/>
    if summary.status is :open and @effect.changes_lead() {
      <span class="badge warning">"Changes the lead"</span>
    } else if summary.changed_lead {
      <span class="badge warning">"Changed the lead"</span>
    }
  </div>
}
