// What the table's screen shows until review opens.
import calls
import icons { Icon }
import widgets/dialog
import ../../src/draft
import ../../src/overview { Overview }

pub view EmptyTable(team: Overview) {
  <div class="empty">
    <Icon name={icons.bone}/>
    <h2>"There's no table yet"</h2>
    if team.is_lead {
      <p>
        "Paste your species and traits from a spreadsheet, or try the app on nine of China's feathered dinosaurs. The sample's marks are only an illustration."
      </p>
      <div class="row">
        <PasteButton revision={team.revision} class="primary"/>
        <button on.click={await Server.draft.load_sample()}>"Load the sample"</button>
      </div>
    } else {
      <p>"It will appear here as soon as your team's lead enters it."</p>
    }
  </div>
}

pub view DraftNotice(team: Overview) {
  live decision = calls.deciding_on(team.revision)

  <div class="alert warning notice">
    if team.is_lead {
      <p>
        <strong>"This is a draft. "</strong>
        "Click a mark to change it, and add the trees to compare. Then open it for review."
      </p>
      <button
        class="ghost end"
        on.click={
          if await dialog.confirm(
            "Delete the draft table and its trees?",
            accept: "Delete them",
            is_destructive: true,
          ) {
            await Server.draft.start_over(@decision.seen)
          }
        }
      >
        "Start over"
      </button>
      <button
        class="primary"
        on.click={
          detail = "This can't be undone. From then on, a mark or a tree changes only by a reviewed proposal, even for you, and no species or trait can be removed."
          if await dialog.confirm("Open the table for review?", detail: detail, accept: "Open it") {
            await Server.draft.open_review(@decision.seen)
          }
        }
      >
        "Open for review"
      </button>
    } else {
      <p>
        <strong>"This is a draft. "</strong>
        "You can propose corrections once the lead opens it for review."
      </p>
    }
  </div>
}

pub view PasteButton(revision: Int, ...button) {
  live decision = calls.deciding_on(revision)
  var is_open = false

  <button on.click={@is_open = true} ...>"Paste a table"</button>
  if @is_open {
    <dialog.Dialog aria-label="New table" class="roomy" on.close={@is_open = false}>
      <form
        on.submit={
          await Server.draft.paste_table(@decision.seen, form)
          @is_open = false
        }
      >
        <h2>"Paste a table"</h2>
        <p class="muted">
          "Put the traits' names in the first row, and then a row for each species. Write 1 for present, 0 for absent, and ? or nothing for unknown. This replaces the whole draft table."
        </p>
        <label>
          "Cells from a spreadsheet, or CSV"
          <textarea
            name="text"
            class="code"
            rows="8"
            required
            autofocus
            placeholder="Species,Vaned feathers,Short tail\nCaudipteryx,1,1\nMei,?,0"
          ></textarea>
        </label>
        <footer>
          <button type="button" on.click={@is_open = false}>"Cancel"</button>
          <button class="primary">"Save the table"</button>
        </footer>
      </form>
    </dialog.Dialog>
  }
}
