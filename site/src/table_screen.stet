// The first screen, which has the table of traits and how each tree scores on it.
import calls { Seen }
import ../../share/matrix { Cell, Mark }
import ../../share/scoring
import ../../src/draft
import ../../src/overview
import ./draft_tools { DraftNotice, EmptyTable, PasteButton }
import ./layout { Shell }
import ./standings { Standings }
import ./trait_grid { TraitGrid }

view TableScreen() at "/" in Shell {
  live team = await Server.overview.get()
  live study = @team.study
  live matrix = @study.matrix

  action pick(cell: Cell) {
    queue if running

    if @team.is_lead and not @study.is_open {
      mark = @matrix.mark(cell)

      // allow(unchecked-edit): The mark is the button itself, and is meant to change as they click.
      await Server.draft.set_mark(cell, Seen.of(mark), next_mark(mark))
    }
  }

  <title>"Trait table"</title>
  if @matrix.species.is_empty() {
    <h1>"Trait table"</h1>
    <EmptyTable team={@team}/>
    return
  }

  <header>
    <hgroup>
      <h1>"Trait table"</h1>
      <p>
        "{@matrix.species.size} species, {@matrix.traits.size.with_noun("trait", "traits")}, "
        "{@matrix.cells().count(cell => @matrix.mark(cell) == :unknown)} unknown"
      </p>
    </hgroup>
    if @team.is_lead and not @study.is_open { <PasteButton revision={@team.revision}/> }
  </header>
  if not @study.is_open { <DraftNotice team={@team}/> }
  if not @study.candidates.is_empty() { <Standings standings={scoring.standings(@study)}/> }
  <TraitGrid matrix={@matrix} on.pick={pick(value)}/>
}

table next_mark(mark: Mark) -> Mark {
  :unknown => :present
  :present => :absent
  :absent  => :unknown
}
