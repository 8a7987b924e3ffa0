// What a correction does to the scores, and how many reviewers that calls for.
import ../../share/scoring { Effect, Standing }

pub view EffectPanel(effect: Effect) {
  <div class="stack effect">
    <ul class="list">
      for i, after in effect.after {
        before = effect.before[i]
        <li>
          <div>{after.name}</div>
          if after.is_leading { <span class="badge success">"Leads"</span> }
          <span class="number shift">
            if before.score == after.score {
              <span class="muted">"stays {after.score}"</span>
            } else {
              "{before.score} → "
              <strong>"{after.score}"</strong>
            }
          </span>
        </li>
      }
    </ul>
    if effect.changes_lead() {
      <div class="alert warning">
        <p>
          <strong>"Two reviewers. "</strong>
          "The lead goes from {lead_of(effect.before)} to {lead_of(effect.after)}."
        </p>
      </div>
    } else {
      <div class="alert"><p><strong>"One reviewer. "</strong>"The lead doesn't change."</p></div>
    }
  </div>
}

fn lead_of(standings: [Standing]) -> Text {
  names = scoring.leaders(standings).map(name => "“{name}”")
  if names.size == 1 { names[0] } else { "a tie between {names.join(" and ")}" }
}
