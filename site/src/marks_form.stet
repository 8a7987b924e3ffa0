// The form for a correction of any number of one species' marks.
import router
import ../../share/forecast
import ../../share/mark_changes { MarkChanges }
import ../../share/matrix { Mark, Matrix }
import ../../share/review { Change }
import ../../share/scoring
import ../../share/study { Study }
import ../../share/worksheet { Tally, Worksheet }
import ../../src/corrections
import ../../src/overview
import ../../src/reviewing
import ./effect_panel { EffectPanel }
import ./entries_table { EntriesTable }
import ./layout { Field, Shell }
import ./paste_row { PasteRowButton, TallyNotice }

// Leads from the table to the form.
pub view SpeciesPicker(species: [Text]) {
  fn open(chosen: Text) { router.push("/corrections/new?species={chosen}") }

  <form class="row species-picker" on.submit={open(form)}>
    <select name="chosen" aria-label="Species to correct">
      for name in species { <option value={name}>{name}</option> }
    </select>
    <button>"Correct its marks"</button>
  </form>
}

// A name such as ".." couldn't be part of a path, so the species is in the query string.
view NewCorrectionScreen(species: Text = "") at "/corrections/new" in Shell {
  live team = await Server.overview.get()

  <title>"New correction"</title>
  if @team.study.is_open and @team.study.matrix.species.has(species) {
    <MarksForm key={species} study={@team.study} species={species}/>
  } else {
    <h1>"That species isn't open for review."</h1>
    <a href="/">"Go to the table"</a>
  }
}

// A closed correction that its author is proposing again.
data Earlier { number: Int, changes: MarkChanges, specimen: Text, reasoning: Text }

view ProposeAgainScreen(number: Int) at "/corrections/{number}/again" in Shell {
  live team = await Server.overview.get()
  live details = await Server.corrections.get(number)

  <title>"New correction"</title>
  if @details.may_propose_again and @details.summary.topic is :marks(changes, specimen) {
    <MarksForm
      study={@team.study}
      species={changes.species}
      earlier={Earlier { number, changes, specimen, reasoning: @details.reasoning }}
    />
  } else {
    <h1>"You can't propose that again."</h1>
    <a href="/corrections/{number}">"Go back to it"</a>
  }
}

// Its marks that the table has since changed, though not to what it proposed.
fn Earlier.changed_in(self, matrix: Matrix) -> List<Change> {
  @changes.list().filter(it => matrix.mark(it.cell) != it.from and matrix.mark(it.cell) != it.to)
}

view MarksForm(study: Study, species: Str, earlier: Earlier? = none) {
  var sheet = match earlier {
    some(closed) => Worksheet.again(study.matrix, closed.changes)
    none => Worksheet(study.matrix, species)
  }

  var stopped_by = Map<Text, Mark>()
  var tally: Tally? = none
  live standings = scoring.standings(study)
  live changes = @sheet.changes(study.matrix)
  live changed_since = earlier?.changed_in(study.matrix) else []
  live flagged = @stopped_by.keys() + @changed_since.map(it => it.cell.trait_name)

  task guard_entries {
    run while not @changes.by_trait.is_empty()

    await router.ask_before_leaving("Leave without proposing these marks?")
  }

  <header>
    <hgroup>
      <h1>"Correct "<i>{species}</i></h1>
      <p>"Set the marks that one specimen shows. They're reviewed and accepted together."</p>
    </hgroup>
    <PasteRowButton
      matrix={study.matrix}
      species={species}
      on.read={@tally = @sheet.paste(study.matrix, value)}
    />
  </header>
  <div class="with-aside">
    <div class="stack">
      if earlier is some(closed) { <EarlierNotice earlier={closed} matrix={study.matrix}/> }
      if @tally is some(counts) { <TallyNotice tally={counts}/> }
      <EntriesTable sheet={edit @sheet} matrix={study.matrix} flagged={@flagged}/>
      // allow(unchecked-edit): It makes a new correction, and leaves an earlier one as it is.
      <form
        class="card citation"
        key={species}
        on.submit={
          @stopped_by = Map()
          match await Server.reviewing.propose_marks(@sheet.as_written(study.matrix), form) {
            :proposed(number) => router.push("/corrections/{number}")
            :stopped(marks) => {
              @sheet.catch_up(marks)
              @stopped_by = marks
            }
          }
        }
      >
        <Field
          label="Specimen"
          name="specimen"
          value={earlier?.specimen else ""}
          placeholder="Such as IVPP V12733"
          required
        />
        <label>
          "What it shows (optional)"
          <textarea name="reasoning" rows="3" value={earlier?.reasoning else ""}></textarea>
        </label>
        if not @stopped_by.is_empty() { <StoppedNotice marks={@stopped_by}/> }
        <footer>
          <button type="button" on.click={router.push("/")}>"Cancel"</button>
          <button class="primary">"Propose"</button>
        </footer>
      </form>
    </div>
    <aside class="card stack">
      <h2>"Effect on the scores"</h2>
      <EffectPanel effect={forecast.marks_effect(study, @standings, @changes)}/>
    </aside>
  </div>
}

view EarlierNotice(earlier: Earlier, matrix: Matrix) {
  live changed = earlier.changed_in(matrix)
  live agreed = earlier.changes.list().count(it => matrix.mark(it.cell) == it.to)

  <div class="alert again" class.warning={not @changed.is_empty()}>
    <div class="stack">
      <p>
        "This starts from "<a href="/corrections/{earlier.number}">"correction {earlier.number}"</a>
        ", and will need its own approvals."
        if @agreed > 0 { " The table already has {@agreed} of its marks." }
      </p>
      if not @changed.is_empty() {
        <ul>
          for change in @changed key change.cell.trait_name {
            now = matrix.mark(change.cell)
            <li>
              "{change.cell.trait_name} has since changed from {change.from.name} to {now.name}."
            </li>
          }
        </ul>
      }
    </div>
  </div>
}

view StoppedNotice(marks: Map<Text, Mark>) {
  <div class="alert warning stopped" role="alert">
    <div class="stack">
      <p>
        <strong>"This hasn't been proposed. "</strong>
        "The table has changed while you were writing. Check your entries, and press Propose again."
      </p>
      <ul>
        for name, mark in marks { <li>"{name} is now {mark.name}."</li> }
      </ul>
    </div>
  </div>
}
