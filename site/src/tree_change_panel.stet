// What a proposal does to the trees: the tree before and after, and every tree's score.
import ../../share/review { Status }
import ../../share/scoring { Effect, Standing }
import ../../share/study { Candidate }
import ../../share/tree_change { TreeChange }
import ./cladogram { Cladogram }
import ./standings { Place, changes }

// A proposal that closed without being accepted has no `effect`.
pub view TreeChangePanel(change: TreeChange, effect: Effect?, status: Status) {
  (before, after) = headings(status)

  <div class="tree-sides">
    <Side heading={before} candidate={change.before()} standings={effect.map(it => it.before)}>
      "This tree isn't in the study."
    </Side>
    <Side heading={after} candidate={change.after()} standings={effect.map(it => it.after)}>
      "This tree is removed."
    </Side>
  </div>
}

table headings(status: Status) -> (Str, Str) {
  :open     => ("Now", "If it's accepted")
  :accepted => ("Before it was accepted", "After it was accepted")
  else      => ("When it was proposed", "As proposed")
}

// `children` takes the place of a tree that isn't there.
view Side(heading: Str, candidate: Candidate?, standings: List<Standing>?, children: view()) {
  <article class="card stack">
    <h2>{heading}</h2>
    if standings is some(among) {
      <ul class="list">
        // Until it's refused, a proposal can have a name that another tree has since taken.
        for i, standing in among key i {
          <li>
            <div>{standing.name}</div>
            <Place standing={standing} among={among}/>
            <span class="number shift">{changes(standing.score)}</span>
          </li>
        }
      </ul>
    }
    if candidate is some(drawn) {
      <h3>{drawn.name}</h3>
      <Cladogram tree={drawn.tree}/>
    } else {
      <p class="muted">children()</p>
    }
  </article>
}
