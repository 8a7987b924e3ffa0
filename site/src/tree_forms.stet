// The lead's buttons and forms for adding, editing and removing a tree. Once review is open, each
// of them makes a proposal.
import calls { Seen }
import editing { Draft }
import icons { Icon }
import router
import widgets/dialog
import ../../share/newick
import ../../share/scoring
import ../../share/study { Candidate, Study, WrittenTree }
import ../../share/tree { Tree }
import ../../src/trees
import ./cladogram { Cladogram }
import ./layout { Field }
import ./standings { changes }

pub view AddTreeButton(study: Study) {
  var is_adding = false

  <button class="primary" on.click={@is_adding = true}>
    if study.is_open { "Propose a tree" } else { "Add a tree" }
  </button>
  if @is_adding {
    <NewTreeDialog study={study} on.close={@is_adding = false}/>
  }
}

pub view TreeButtons(candidate: Candidate, study: Study) {
  live decision = calls.deciding_on(candidate.written())
  var is_editing = false
  var is_removing = false

  <button
    class="ghost icon small end"
    aria-label="Edit {candidate.name}"
    on.click={@is_editing = true}
  >
    <Icon name={icons.pencil}/>
  </button>
  <button
    class="ghost icon small"
    aria-label="Remove {candidate.name}"
    on.click={
      if study.is_open {
        @is_removing = true
      } else if await dialog.confirm(
        "Remove “{candidate.name}”?",
        accept: "Remove it",
        is_destructive: true,
      ) {
        await Server.trees.remove(candidate.id, @decision.seen)
      }
    }
  >
    <Icon name={icons.trash}/>
  </button>
  if @is_editing {
    <EditTreeDialog
      candidate={candidate}
      seen={@decision.seen}
      study={study}
      on.close={@is_editing = false}
    />
  }
  if @is_removing {
    <RemovalDialog candidate={candidate} seen={@decision.seen} on.close={@is_removing = false}/>
  }
}

fn show_proposal(number: Int) { router.push("/corrections/{number}") }

view NewTreeDialog(study: Study, on.close) {
  var draft = Draft<WrittenTree>.blank()

  <dialog.Dialog aria-label="New tree" class="two-sided" on.close={on.close()}>
    <form
      edits={edit @draft}
      key={1}
      on.submit={
        if study.is_open {
          show_proposal(await Server.trees.propose_addition(form))
        } else {
          await Server.trees.add(form)
          on.close()
        }
      }
    >
      <h2>
        if study.is_open { "Propose a tree" } else { "Add a tree" }
      </h2>
      <TreeFields draft={edit @draft} study={study} on.cancel={on.close()}/>
    </form>
  </dialog.Dialog>
}

view EditTreeDialog(candidate: Candidate, seen: Seen<WrittenTree>, study: Study, on.close) {
  var draft = Draft.of(candidate.written())

  <dialog.Dialog aria-label="Edit a tree" class="two-sided" on.close={on.close()}>
    <form
      edits={edit @draft}
      key={candidate.id}
      on.submit={
        if study.is_open {
          // allow(unchecked-edit): A proposal overwrites nothing, and `seen` catches another's change.
          show_proposal(await Server.trees.propose_rewrite(candidate.id, seen, form))
        } else {
          await Server.trees.update(candidate.id, form)
          on.close()
        }
      }
    >
      <h2>
        if study.is_open { "Propose a change to this tree" } else { "Edit a tree" }
      </h2>
      <TreeFields draft={edit @draft} study={study} on.cancel={on.close()}/>
    </form>
  </dialog.Dialog>
}

view RemovalDialog(candidate: Candidate, seen: Seen<WrittenTree>, on.close) {
  <dialog.Dialog aria-label="Remove a tree" class="roomy" on.close={on.close()}>
    <form
      key={candidate.id}
      on.submit={show_proposal(await Server.trees.propose_removal(candidate.id, seen, form))}
    >
      <h2>"Propose removing “{candidate.name}”"</h2>
      <ReasonField/>
      <footer>
        <button type="button" on.click={on.close()}>"Cancel"</button>
        <button class="primary">"Propose"</button>
      </footer>
    </form>
  </dialog.Dialog>
}

view ReasonField() {
  <div><label>"Reason" <textarea name="reason" rows="3" required></textarea></label></div>
  <p class="muted">
    "Nothing changes until two of your colleagues approve this, and one accepts it."
  </p>
}

view TreeFields(edit draft: Draft<WrittenTree>, study: Study, on.cancel) {
  live matrix = study.matrix

  <div class="with-aside">
    <div class="stack">
      <Field label="Name" value={edit @draft.name} required autofocus/>
      <div>
        <label>
          "Nested pairs"
          <textarea class="code" spellcheck="false" value={edit @draft.pairs} required></textarea>
        </label>
      </div>
      <p class="muted">
        "Write it as (A, (B, C)), using each of these once: " <i>{@matrix.species.join(", ")}</i>
      </p>
      if study.is_open { <ReasonField/> }
    </div>
    <div class="card stack preview">
      match preview(@draft.pairs.text(), @matrix.species) {
        :tree(tree) => {
          <strong class="score">{changes(scoring.score(tree, @matrix))}</strong>
          <Cladogram tree={tree}/>
        }
        :hint(hint) => <p class="muted">{hint}</p>
      }
    </div>
  </div>
  <footer>
    <button type="button" on.click={on.cancel()}>"Cancel"</button>
    <button class="primary">
      if study.is_open { "Propose" } else { "Save the tree" }
    </button>
  </footer>
}

type Preview = tree(Tree) | hint(Text)

fn preview(pairs: Str, species: [Text]) -> Preview {
  if pairs.is_blank() { return :hint("The tree will be drawn here as you type.") }
  :tree(newick.read(pairs, species) catch e { return :hint(e.message) })
}
