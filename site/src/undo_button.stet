// Lets whoever accepted a correction take it back.
import widgets/dialog
import widgets/toasts
import ../../src/undoing

// An open dialog stays when `is_offered` turns false, so that the server can say why it's too late.
pub view UndoButton(number: Int, mark_count: Int, is_offered: Bool) {
  var is_open = false

  if is_offered { <button on.click={@is_open = true}>"Undo"</button> }
  if @is_open {
    <dialog.Dialog aria-label="Undo this correction" on.close={@is_open = false}>
      <form
        key={number}
        on.submit={
          await Server.undoing.undo(number, form)
          toasts.show("The correction has been undone.", kind: :success)
        }
      >
        <h2>"Undo correction {number}?"</h2>
        <p class="muted">
          if mark_count == 1 {
            "Its mark goes back to what it was, and any open correction to that mark is superseded."
          } else {
            "Its {mark_count} marks go back to what they were, and any open correction to one of them is superseded."
          }
          " The history keeps both the acceptance and the undo."
        </p>
        <div>
          <label>"Reason" <textarea name="reason" rows="3" required autofocus></textarea></label>
        </div>
        <footer>
          <button type="button" on.click={@is_open = false}>"Cancel"</button>
          <button class="danger">"Undo it"</button>
        </footer>
      </form>
    </dialog.Dialog>
  }
}
