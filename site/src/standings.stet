// The trees' scores.
import ../../share/scoring { Standing }

pub view Standings(standings: [Standing]) {
  <dl class="stats standings">
    for standing in standings {
      <div>
        <dt>{standing.name}</dt>
        <dd>{changes(standing.score)}</dd>
        <dd><Place standing={standing} among={standings}/></dd>
      </div>
    }
  </dl>
}

pub view Place(standing: Standing, among: [Standing]) {
  if not standing.is_leading {
    best = among.map(it => it.score).min() else return
    <span class="badge">"{standing.score - best} behind"</span>
  } else if scoring.leaders(among).size > 1 {
    <span class="badge success">"Tied for the lead"</span>
  } else {
    <span class="badge success">"Leads"</span>
  }
}

pub fn changes(count: Int) -> Text { count.with_noun("change", "changes") }
