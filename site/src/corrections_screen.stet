// The list of corrections.
import fields
import extra/data_table
import widgets/relative_time { RelativeTime }
import widgets/tabs
import ../../share/forecast
import ../../share/scoring { Standing }
import ../../share/study { Study }
import ../../share/tree_change
import ../../src/corrections { Summary, Topic }
import ../../src/overview
import ./layout { Shell }
import ./status_badge { StatusBadge }
import ./topics { TopicChange, TopicTitle }

table Shelf | label: Str          | when_empty: Str {
  open      | "Open"              | "Nothing is open. To propose a correction, choose a mark in the table."
  to_review | "For you to review" | "Nothing is waiting for your review."
  closed    | "Closed"            | "No correction has been closed yet."
}

fn Shelf.holds(self, summary: Summary) -> Bool {
  match self {
    :open => summary.status is :open
    :to_review => summary.awaits_my_review
    :closed => summary.status is not :open
  }
}

view CorrectionsScreen(edit shelf: Shelf = :open) at "/corrections" in Shell {
  live team = await Server.overview.get()
  live summaries = await Server.corrections.list()

  <title>"Corrections"</title>
  <header>
    <hgroup>
      <h1>"Corrections"</h1>
      <p>
        "Each needs one reviewer other than its author, or two if it would change which tree leads. "
        "A change to the trees always needs two."
      </p>
    </hgroup>
  </header>
  <tabs.Tabs
    id="shelves"
    aria-label="Which corrections"
    items={Shelf.all}
    selected={@shelf}
    on.select={@shelf = value}
  >
    view label(choice) {
      "{choice.label} ({@summaries.count(it => choice.holds(it))})"
    }
  </tabs.Tabs>
  <tabs.Panel id="shelves">
    <CorrectionsTable
      key={@shelf}
      summaries={@summaries.filter(it => @shelf.holds(it))}
      study={@team.study}
      empty={@shelf.when_empty}
    />
  </tabs.Panel>
}

// The list sorts by `name`, which is the species or the tree, and its search finds the rest too.
data Row { summary: Summary, name: Text, detail: Text, specimen: Text = "" }
Row is fields.Fields

fn row_for(summary: Summary) -> Row {
  match summary.topic {
    :mark(change, specimen) => Row {
      summary,
      name: change.cell.species,
      detail: change.cell.trait_name,
      specimen,
    }
    :tree(tree) => Row { summary, name: tree.name, detail: tree.description }
  }
}

view CorrectionsTable(summaries: [Summary], study: Study, empty: Str) {
  live standings = scoring.standings(study)
  live columns = [
    data_table.column("name", "Mark or tree", cell_class: "wrap", also_shows: [
      "detail", "specimen",
    ]),
    data_table.column("change", "Change", cell_class: "wrap", has_data: false),
    data_table.column("summary.author", "Author"),
    data_table.column("summary.proposed_at", "Proposed"),
    data_table.column("summary.status", "Status"),
  ]
  live rows = summaries.map(row_for)
  live table = data_table.table(@rows, row => "{row.summary.number}", @columns)

  <data_table.DataTable table={@table} label="List of corrections" empty={empty}>
    view cell(row, field) {
      summary = row.summary
      match field {
        "change" => <TopicChange topic={summary.topic}/>
        "summary.author" => "{summary.author}"
        "summary.proposed_at" => <RelativeTime at={summary.proposed_at} is_past={true}/>
        "summary.status" => <Progress summary={summary} study={study} standings={@standings}/>
        else => <Subject summary={summary}/>
      }
    }
  </data_table.DataTable>
}

view Subject(summary: Summary) {
  <div class="subject">
    <a class="row-link" href="/corrections/{summary.number}"><TopicTitle topic={summary.topic}/></a>
    <small class="muted">
      match summary.topic {
        :mark(_, specimen) => "No. {summary.number} · {specimen}"
        :tree(_) => "No. {summary.number} · Family tree"
      }
    </small>
  </div>
}

// How many reviewers a proposal takes today, and whether it would change the lead.
fn outlook(topic: Topic, study: Study, standings: [Standing]) -> (Int, Bool) {
  match topic {
    :mark(change, _) => {
      effect = forecast.effect(study, standings, change.cell, change.to)
      (effect.reviewers_needed(), effect.changes_lead())
    }
    :tree(tree) => (tree_change.reviewers_needed, tree.changes_lead)
  }
}

view Progress(summary: Summary, study: Study, standings: [Standing]) {
  (needed, changes_lead) = outlook(summary.topic, study, standings)

  <div class="row progress-badges">
    <StatusBadge summary={summary} needed={needed}/>
    if summary.status is :open and changes_lead {
      <span class="badge warning">"Changes the lead"</span>
    } else if summary.changed_lead {
      <span class="badge warning">"Changed the lead"</span>
    }
  </div>
}
