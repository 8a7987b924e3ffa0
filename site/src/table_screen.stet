// The first screen, which has the table of traits and how each tree scores on it.
import calls { Seen }
import ../../share/matrix { Cell, Mark }
import ../../share/scoring
import ../../src/corrections { Summary }
import ../../src/draft
import ../../src/overview
import ./cell_dialog { CellDialog }
import ./draft_tools { DraftNotice, EmptyTable, PasteButton }
import ./layout { Shell }
import ./marks_form { SpeciesPicker }
import ./standings { Standings }
import ./trait_grid { TraitGrid }

view TableScreen() at "/" in Shell {
  live team = await Server.overview.get()
  live summaries = await Server.corrections.list()
  live study = @team.study
  live matrix = @study.matrix
  live standings = scoring.standings(@study)
  live disputed = cells_under_review(@summaries)
  var picked: Cell? = none

  action pick(cell: Cell) {
    queue if running

    if @study.is_open {
      @picked = cell
    } else if @team.is_lead {
      mark = @matrix.mark(cell)

      // allow(unchecked-edit): The mark is the button itself, and is meant to change as they click.
      await Server.draft.set_mark(cell, Seen.of(mark), next_mark(mark))
    }
  }

  <title>"Trait table"</title>
  if @matrix.species.is_empty() {
    <h1>"Trait table"</h1>
    <EmptyTable team={@team}/>
    return
  }

  <header>
    <hgroup class="counts">
      <h1>"Trait table"</h1>
      <p>
        "{@matrix.species.size} species, {@matrix.traits.size.with_noun("trait", "traits")}, "
        "{@matrix.cells().count(cell => @matrix.mark(cell) == :unknown)} unknown"
        if @study.is_open { ". Choose a mark or a species to propose a correction." }
      </p>
    </hgroup>
    if @team.is_lead and not @study.is_open { <PasteButton revision={@team.revision}/> }
    if @study.is_open { <SpeciesPicker species={@matrix.species}/> }
    if @team.is_lead { <a class="button" href="/outline">"Species and traits"</a> }
  </header>
  if not @study.is_open { <DraftNotice team={@team}/> }
  if not @standings.is_empty() { <Standings standings={@standings}/> }
  <TraitGrid study={@study} standings={@standings} disputed={@disputed} on.pick={pick(value)}/>
  if @picked is some(cell) {
    <CellDialog
      study={@study}
      cell={cell}
      earlier={@summaries.filter(
        it => it.topic is :marks(changes, _) and changes.at(cell) is not none
      )}
      on.close={@picked = none}
    />
  }
}

fn cells_under_review(summaries: [Summary]) -> Set<Cell> {
  var cells = Set<Cell>()
  for summary in summaries {
    if summary.status is :open and summary.topic is :marks(changes, _) {
      for name, _ in changes.by_trait { cells.add(changes.cell(name)) }
    }
  }

  cells
}

table next_mark(mark: Mark) -> Mark {
  :unknown => :present
  :present => :absent
  :absent  => :unknown
}
