// Fills a correction's form from a spreadsheet. Nothing here is sent to the server.
import calls
import widgets/dialog
import ../../share/matrix { Mark, Matrix }
import ../../share/sheet
import ../../share/worksheet { Tally }

pub view PasteRowButton(matrix: Matrix, species: Str, on.read: Map<Text, Mark>) {
  var is_open = false

  fn fill(text: Text) {
    row = sheet.read_row(text, matrix, species) catch e {
      fail calls.invalid(e.message, field: "text")
    }

    on.read(row)
    @is_open = false
  }

  <button on.click={@is_open = true}>"Paste a row"</button>
  if @is_open {
    <dialog.Dialog aria-label="Pasted row" class="roomy" on.close={@is_open = false}>
      <form key={species} on.submit={fill(form)}>
        <h2>"Paste a row"</h2>
        <p class="muted">
          "Put any of the traits' names in the first row, and "<i>{species}</i>
          " in the second. Write 1 for present and 0 for absent. A ? or a blank means that the specimen doesn't show the trait, and leaves its entry alone."
        </p>
        <label>
          "Cells from a spreadsheet, or CSV"
          <textarea name="text" class="code" rows="4" required autofocus></textarea>
        </label>
        <footer>
          <button type="button" on.click={@is_open = false}>"Cancel"</button>
          <button class="primary">"Fill the form"</button>
        </footer>
      </form>
    </dialog.Dialog>
  }
}

pub view TallyNotice(tally: Tally) {
  <div class="alert tally" role="status">
    <p>
      "In that paste, {tally.differ.with_noun("cell differs", "cells differ")} from the table, "
      "{tally.agree.with_noun("agrees", "agree")} with it, and "
      "{tally.skipped.with_noun("was", "were")} skipped."
    </p>
  </div>
}
