// Every change since review opened, with the scores that it left.
import icons { Icon }
import ../../share/event { Event }
import ../../share/mark_changes { MarkChanges }
import ../../share/scoring
import ../../src/history { Grounds, Step }
import ./discussion { Post }
import ./layout { Shell }
import ./marks { MarkChange }
import ./topics { MarksTitle }

view HistoryScreen() at "/history" in Shell {
  live steps = await Server.history.list()

  <title>"History"</title>
  <header>
    <hgroup>
      <h1>"History"</h1>
      <p>"Every change to the table and the trees since review opened, and the scores after it."</p>
    </hgroup>
  </header>
  if @steps.is_empty() {
    <div class="empty">
      <Icon name={icons.layers}/>
      <p>"The history starts when the lead opens the table for review."</p>
    </div>
  }
  <ol class="thread history">
    for i in reverse 0..@steps.size {
      <HistoryStep step={@steps[i]} previous={if i > 0 { copy @steps[i - 1] } else { none }}/>
    }
  </ol>
}

view HistoryStep(step: Step, previous: Step?) {
  <Post person={step.person} did={describe(step.event)} at={step.at}>
    if step.event.marks() is some((number, changes)) {
      <CorrectedMarks number={number} changes={changes}/>
    }
    if step.grounds is some(Grounds { specimen, author, approvers }) {
      <p class="grounds">
        "Specimen {specimen}, proposed by {author}, approved by {approvers.join(", ")}"
      </p>
    }
    match step.event {
      :changed_trees(number, change) => {
        <p class="row">
          <a href="/corrections/{number}">{change.target().name}</a>{change.describe()}
        </p>
        if change.before() is some(was) { <p class="pairs"><del>{was.written().pairs}</del></p> }
        if change.after() is some(now) { <p class="pairs">{now.written().pairs}</p> }
      }
      :undid_marks(_, _, reason) => <p class="note">{reason}</p>
      :added_tree(tree) | :removed_tree(tree) => <p class="pairs">{tree.pairs}</p>
      :edited_tree(was, now) => {
        <p class="pairs"><del>"{was.name}: {was.pairs}"</del></p>
        <p class="pairs">"{now.name}: {now.pairs}"</p>
      }
      else => {}
    }
    <p class="row scores">
      for standing in step.standings {
        <span class="badge" class.success={standing.is_leading}>
          "{standing.name}: {standing.score}"
        </span>
      }
      if previous is some(earlier) and has_new_lead(earlier, step) {
        <span class="badge warning">"The lead changed"</span>
      }
    </p>
  </Post>
}

// A longer list is folded, so that it doesn't bury the other entries.
const most_unfolded = 12

view CorrectedMarks(number: Int, changes: MarkChanges) {
  live count = changes.by_trait.size
  var is_unfolded = false

  <p class="row">
    <a href="/corrections/{number}"><MarksTitle changes={changes}/></a>
    if @count == 1 { <MarkChange change={changes.list()[0]}/> }
    if @count > most_unfolded {
      <button class="small" aria-expanded={@is_unfolded} on.click={@is_unfolded = not @is_unfolded}>
        if @is_unfolded { "Hide the marks" } else { "Show the marks" }
      </button>
    }
  </p>
  if 1 < @count <= most_unfolded or @is_unfolded {
    <ul class="corrected">
      for change in changes.list() key change.cell.trait_name {
        <li>"{change.cell.trait_name}: "<MarkChange change={change}/></li>
      }
    </ul>
  }
}

fn has_new_lead(earlier: Step, step: Step) -> Bool {
  scoring.Effect { before: earlier.standings, after: step.standings }.changes_lead()
}

fn describe(happened: Event) -> Text {
  match happened {
    :opened => "opened the table for review"
    :changed_marks(number, _) | :corrected(number, _) => "accepted correction {number}"
    :undid_marks(number, _, _) => "undid correction {number}"
    :changed_trees(number, _) => "accepted proposal {number}"
    :added_tree(tree) => "added the tree “{tree.name}”"
    :edited_tree(_, tree) => "edited the tree “{tree.name}”"
    :removed_tree(tree) => "removed the tree “{tree.name}”"
    :added_species(name, sister) => "added {name}, beside {sister}"
    :added_trait(name) => "added the trait “{name}”"
  }
}
