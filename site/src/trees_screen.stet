// The candidate trees, side by side.
import icons { Icon }
import ../../share/fitch
import ../../share/matrix { Column }
import ../../share/scoring { Standing }
import ../../share/study { Candidate }
import ../../src/overview
import ./cladogram { Cladogram }
import ./layout { Shell }
import ./scores_by_trait { ScoresByTrait }
import ./standings { Place, changes }
import ./tree_forms { AddTreeButton, TreeButtons }

// `tracing` is the name of a trait. It's kept in the address, so a link can point to one.
view TreesScreen(edit tracing: Text = "") at "/trees" in Shell {
  live team = await Server.overview.get()
  live study = @team.study
  live standings = scoring.standings(@study)
  live traced: Column? = if @study.matrix.traits.has(@tracing) {
    copy @study.matrix.column(@tracing)
  } else {
    none
  }

  <title>"Family trees"</title>
  <header>
    <hgroup>
      <h1>"Family trees"</h1>
      <p>
        "Fitch's method counts the fewest gains and losses that each tree needs. The lowest count leads."
      </p>
    </hgroup>
    if @team.is_lead and not @study.matrix.species.is_empty() {
      <AddTreeButton study={@study}/>
    }
  </header>
  if @study.candidates.is_empty() {
    <div class="empty">
      <Icon name={icons.git_fork}/>
      <h2>"There are no trees yet"</h2>
      <p>"The lead adds them here, after entering the table."</p>
    </div>
    return
  }

  <div class="row tracing">
    <select aria-label="Trace a trait" value={edit @tracing}>
      <option value="">"Trace a trait…"</option>
      for name in @study.matrix.traits { <option value={name}>{name}</option> }
    </select>
    if @traced is not none {
      <p class="muted">
        "Thick branches have the trait, + is a gain and − is a loss. Other placings may be just as short."
      </p>
    }
  </div>
  <div class="tree-cards">
    for i, candidate in @study.candidates {
      <TreeCard candidate={candidate} standing={@standings[i]} among={@standings} traced={@traced}>
        if @team.is_lead {
          <TreeButtons candidate={candidate} study={@study}/>
        }
      </TreeCard>
    }
  </div>
  <section>
    <h2>"Changes needed, trait by trait"</h2>
    <ScoresByTrait study={@study}/>
  </section>
}

view TreeCard(
  candidate: Candidate,
  standing: Standing,
  among: [Standing],
  traced: Column?,
  children: view(),
) {
  <article class="card stack" class.leading={standing.is_leading}>
    <h2>{candidate.name}</h2>
    <div class="row">
      <strong class="score">{changes(standing.score)}</strong>
      <Place standing={standing} among={among}/>
      children()
    </div>
    <Cladogram tree={candidate.tree} traced={traced}/>
    if traced is some(column) {
      <p class="muted">"{changes(fitch.fewest_changes(candidate.tree, column))} for this trait"</p>
    }
  </article>
}
