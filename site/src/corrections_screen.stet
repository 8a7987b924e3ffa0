// The list of corrections.
import fields
import extra/data_table
import widgets/relative_time { RelativeTime }
import widgets/tabs
import ../../share/forecast
import ../../share/review { Status }
import ../../share/scoring { Standing }
import ../../share/study { Study }
import ../../share/tree_change
import ../../src/corrections { Summary, Topic }
import ../../src/overview
import ./layout { Shell }
import ./status_badge { StatusBadge }
import ./topics { TopicChange, TopicTitle }

table Shelf | label: Str          | when_empty: Str {
  open      | "Open"              | "Nothing is open. To propose a correction, choose a mark in the table."
  to_review | "For you to review" | "Nothing is waiting for your review."
  closed    | "Closed"            | "No correction has been closed yet."
}

fn Shelf.holds(self, summary: Summary) -> Bool {
  match self {
    :open => summary.status is :open
    :to_review => summary.awaits_my_review
    :closed => summary.status is not :open
  }
}

view CorrectionsScreen(edit shelf: Shelf = :open) at "/corrections" in Shell {
  live team = await Server.overview.get()
  live summaries = await Server.corrections.list()

  <title>"Corrections"</title>
  <header>
    <hgroup>
      <h1>"Corrections"</h1>
      <p>
        "Each needs one reviewer other than its author, or two if it would change which tree leads. "
        "A change to the trees always needs two."
      </p>
    </hgroup>
  </header>
  <tabs.Tabs
    id="shelves"
    aria-label="Which corrections"
    items={Shelf.all}
    selected={@shelf}
    on.select={@shelf = value}
  >
    view label(choice) {
      "{choice.label} ({@summaries.count(it => choice.holds(it))})"
    }
  </tabs.Tabs>
  <tabs.Panel id="shelves">
    <CorrectionsTable
      key={@shelf}
      summaries={@summaries.filter(it => @shelf.holds(it))}
      study={@team.study}
      empty={@shelf.when_empty}
    />
  </tabs.Panel>
}

// What the list sorts and searches a summary by. `name` is the species or the tree.
data Row {
  number: Int,
  name: Text,
  detail: Text,
  specimen: Text,
  author: Text,
  proposed_at: Moment,
  status: Status,
}

Row is fields.Fields

fn row_for(summary: Summary) -> Row {
  Summary { number, author, proposed_at, status, .. } = summary
  (name, detail, specimen): (Text, Text, Text) = match summary.topic {
    :marks(changes, cited) => (changes.species, changes.by_trait.keys().join("\n"), cited)
    :tree(tree) => (tree.name, tree.description, "")
  }

  Row { number, name, detail, specimen, author, proposed_at, status }
}

view CorrectionsTable(summaries: [Summary], study: Study, empty: Str) {
  live standings = scoring.standings(study)
  live columns = [
    data_table.column("name", "Mark or tree", cell_class: "wrap", also_shows: [
      "detail", "specimen",
    ]),
    data_table.column("change", "Change", cell_class: "wrap", has_data: false),
    data_table.column("author", "Author"),
    data_table.column("proposed_at", "Proposed"),
    data_table.column("status", "Status"),
  ]
  live rows = summaries.map(row_for)
  live table = data_table.table(@rows, row => "{row.number}", @columns)

  <data_table.DataTable table={@table} label="List of corrections" empty={empty}>
    view cell(row, field) {
      summary = summaries.first_where(it => it.number == row.number) else return
      match field {
        "change" => <TopicChange topic={summary.topic}/>
        "author" => "{summary.author}"
        "proposed_at" => <RelativeTime at={summary.proposed_at} is_past={true}/>
        "status" => <Progress summary={summary} study={study} standings={@standings}/>
        else => <Subject summary={summary}/>
      }
    }
  </data_table.DataTable>
}

view Subject(summary: Summary) {
  <div class="subject">
    <a class="row-link" href="/corrections/{summary.number}"><TopicTitle topic={summary.topic}/></a>
    <small class="muted">
      match summary.topic {
        :marks(_, specimen) => "No. {summary.number} · {specimen}"
        :tree(_) => "No. {summary.number} · Family tree"
      }
    </small>
  </div>
}

// How many reviewers a proposal takes today, and whether it would change the lead.
fn outlook(topic: Topic, study: Study, standings: [Standing]) -> (Int, Bool) {
  match topic {
    :marks(changes, _) => {
      effect = forecast.marks_effect(study, standings, changes)
      (effect.reviewers_needed(), effect.changes_lead())
    }
    :tree(tree) => (tree_change.reviewers_needed, tree.changes_lead)
  }
}

view Progress(summary: Summary, study: Study, standings: [Standing]) {
  // Only an open one's badges use these.
  (needed, changes_lead) = if summary.status is :open {
    outlook(summary.topic, study, standings)
  } else {
    (0, false)
  }

  <div class="row progress-badges">
    <StatusBadge summary={summary} needed={needed}/>
    if changes_lead {
      <span class="badge warning">"Changes the lead"</span>
    } else if summary.changed_lead {
      <span class="badge warning">"Changed the lead"</span>
    }
  </div>
}
