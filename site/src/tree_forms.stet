// The lead's buttons and forms for adding, editing and removing a tree.
import calls
import editing { Draft }
import icons { Icon }
import widgets/dialog
import ../../share/matrix { Matrix }
import ../../share/newick
import ../../share/scoring
import ../../share/study { Candidate, WrittenTree }
import ../../share/tree { Tree }
import ../../src/trees
import ./cladogram { Cladogram }
import ./layout { Field }
import ./standings { changes }

pub view AddTreeButton(matrix: Matrix) {
  var is_open = false

  <button class="primary" on.click={@is_open = true}>"Add a tree"</button>
  if @is_open {
    <NewTreeDialog matrix={matrix} on.close={@is_open = false}/>
  }
}

pub view TreeButtons(candidate: Candidate, matrix: Matrix) {
  live decision = calls.deciding_on(candidate.written())
  var is_editing = false

  <button
    class="ghost icon small end"
    aria-label="Edit {candidate.name}"
    on.click={@is_editing = true}
  >
    <Icon name={icons.pencil}/>
  </button>
  <button
    class="ghost icon small"
    aria-label="Remove {candidate.name}"
    on.click={
      if await dialog.confirm(
        "Remove “{candidate.name}”?",
        accept: "Remove it",
        is_destructive: true,
      ) {
        await Server.trees.remove(candidate.id, @decision.seen)
      }
    }
  >
    <Icon name={icons.trash}/>
  </button>
  if @is_editing {
    <EditTreeDialog candidate={candidate} matrix={matrix} on.close={@is_editing = false}/>
  }
}

view NewTreeDialog(matrix: Matrix, on.close) {
  var draft = Draft<WrittenTree>.blank()

  <dialog.Dialog aria-label="New tree" class="two-sided" on.close={on.close()}>
    <form
      edits={edit @draft}
      key={1}
      on.submit={
        await Server.trees.add(form)
        on.close()
      }
    >
      <h2>"Add a tree"</h2>
      <TreeFields draft={edit @draft} matrix={matrix} on.cancel={on.close()}/>
    </form>
  </dialog.Dialog>
}

view EditTreeDialog(candidate: Candidate, matrix: Matrix, on.close) {
  var draft = Draft.of(candidate.written())

  <dialog.Dialog aria-label="Edit a tree" class="two-sided" on.close={on.close()}>
    <form
      edits={edit @draft}
      key={candidate.id}
      on.submit={
        await Server.trees.update(candidate.id, form)
        on.close()
      }
    >
      <h2>"Edit a tree"</h2>
      <TreeFields draft={edit @draft} matrix={matrix} on.cancel={on.close()}/>
    </form>
  </dialog.Dialog>
}

view TreeFields(edit draft: Draft<WrittenTree>, matrix: Matrix, on.cancel) {
  <div class="with-aside">
    <div class="stack">
      <Field label="Name" value={edit @draft.name} required autofocus/>
      <div>
        <label>
          "Nested pairs"
          <textarea class="code" spellcheck="false" value={edit @draft.pairs} required></textarea>
        </label>
      </div>
      <p class="muted">
        "Write it as (A, (B, C)), using each of these once: " <i>{matrix.species.join(", ")}</i>
      </p>
    </div>
    <div class="card stack preview">
      match preview(@draft.pairs.text(), matrix.species) {
        :tree(tree) => {
          <strong class="score">{changes(scoring.score(tree, matrix))}</strong>
          <Cladogram tree={tree}/>
        }
        :hint(hint) => <p class="muted">{hint}</p>
      }
    </div>
  </div>
  <footer>
    <button type="button" on.click={on.cancel()}>"Cancel"</button>
    <button class="primary">"Save the tree"</button>
  </footer>
}

type Preview = tree(Tree) | hint(Text)

fn preview(pairs: Str, species: [Text]) -> Preview {
  if pairs.is_blank() { return :hint("The tree will be drawn here as you type.") }
  :tree(newick.read(pairs, species) catch e { return :hint(e.message) })
}
