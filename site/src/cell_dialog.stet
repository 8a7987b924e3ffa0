// Opens from a mark in the table, to show its corrections so far and to propose another.
import calls
import router
import widgets/dialog
import ../../share/mark_changes { MarkChanges }
import ../../share/matrix { Cell, Mark }
import ../../share/scoring
import ../../share/study { Study }
import ../../src/corrections { Summary }
import ../../src/reviewing
import ./effect_panel { EffectPanel }
import ./layout { Field }
import ./marks { MarkLabel }

pub view CellDialog(study: Study, cell: Cell, earlier: [Summary], on.close) {
  <dialog.Dialog aria-label="Propose a correction" class="two-sided" on.close={on.close()}>
    <div class="stack">
      <hgroup>
        <h2><i>{cell.species}</i>": {cell.trait_name}"</h2>
        <p>"Now marked "<MarkLabel mark={study.matrix.mark(cell)}/></p>
      </hgroup>
      <p><a href="/corrections/new?species={cell.species}">"Correct several of its marks"</a></p>
      if not earlier.is_empty() {
        <ul class="list earlier">
          for summary in earlier {
            :marks(changes, specimen) = summary.topic else continue
            shift = changes.at(cell) else continue
            <li>
              <div>
                <a href="/corrections/{summary.number}">"Correction {summary.number}"</a>
                " to {shift.to.name}, by {summary.author}, citing {specimen}"
              </div>
              <span class="badge">{summary.status.name}</span>
            </li>
          }
        </ul>
      }
      <ProposalForm study={study} cell={cell} on.cancel={on.close()}/>
    </div>
  </dialog.Dialog>
}

view ProposalForm(study: Study, cell: Cell, on.cancel) {
  live current = study.matrix.mark(cell)
  var chosen: Mark = if @current is :present { :absent } else { :present }
  live changes = MarkChanges.setting(study.matrix, cell, @chosen)
  live decision = calls.deciding_on(@current)

  <form
    key={cell}
    on.submit={
      number = await Server.reviewing.propose(cell, @decision.seen, @chosen, form)
      router.push("/corrections/{number}")
    }
  >
    <div class="with-aside">
      <div class="stack">
        <div class="row">
          "Change it to"
          <div class="segmented" role="group" aria-label="New mark">
            for mark in Mark.all if mark != @current key mark {
              <button
                type="button"
                aria-label="Mark {mark.name}"
                aria-pressed={mark == @chosen}
                on.click={@chosen = mark}
              >
                <MarkLabel mark={mark}/>
              </button>
            }
          </div>
        </div>
        <Field
          label="Specimen"
          name="specimen"
          placeholder="Such as IVPP V12733"
          required
          autofocus
        />
        <label>"What it shows (optional)" <textarea name="reasoning" rows="4"></textarea></label>
      </div>
      <div class="stack">
        <h3>"Effect on the scores"</h3>
        <EffectPanel effect={scoring.marks_effect(study, @changes)}/>
      </div>
    </div>
    <footer>
      <button type="button" on.click={on.cancel()}>"Cancel"</button>
      <button class="primary">"Propose"</button>
    </footer>
  </form>
}
