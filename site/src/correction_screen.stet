// One correction, with its evidence, its effect and its reviews.
import calls
import widgets/dialog
import widgets/toasts
import ../../share/review { Stakes }
import ../../src/accepting
import ../../src/corrections { Details }
import ../../src/reviewing
import ./discussion { Discussion }
import ./effect_panel { EffectPanel }
import ./layout { Shell }
import ./marks { MarkChange }
import ./status_badge { StatusBadge }

view CorrectionScreen(number: Int) at "/corrections/{number}" in Shell {
  live details = await Server.corrections.get(number)
  live summary = @details.summary
  live cell = @summary.change.cell
  live needed = @details.effect?.reviewers_needed() else 1

  <title>"Correction {number}"</title>
  <header>
    <hgroup>
      <h1><i>{@cell.species}</i>": {@cell.trait_name}"</h1>
      <p class="row">
        "Correction {number}"
        <MarkChange change={@summary.change}/>
        <StatusBadge summary={@summary} needed={@needed}/>
      </p>
    </hgroup>
    if @details.allowed.has(:withdraw) { <WithdrawButton number={number}/> }
  </header>
  <div class="with-aside">
    <Discussion details={@details}/>
    <aside class="stack">
      if @details.effect is some(effect) {
        <div class="card stack">
          <h2>
            if @summary.status is :open {
              "Effect on today's scores"
            } else {
              "Effect when it was accepted"
            }
          </h2>
          <EffectPanel effect={effect}/>
          <a href="/trees?tracing={@cell.trait_name}">"Trace this trait on the trees"</a>
        </div>
      }
      <Reviews details={@details} needed={@needed}/>
    </aside>
  </div>
}

view Reviews(details: Details, needed: Int) {
  live missing = needed - details.summary.approvals

  <div class="card stack reviews">
    <h2>"Reviews"</h2>
    if details.reviews.is_empty() { <p class="muted">"Nobody has reviewed this."</p> }
    for i, review in details.reviews key i {
      match review.verdict {
        :approve if review.is_discounted => <p class="status">
          if details.summary.status is :open {
            "{review.reviewer}'s approval doesn't count, since their account is disabled"
          } else {
            "{review.reviewer}'s approval didn't count, since their account was disabled"
          }
        </p>
        :approve => <p class="status success">"{review.reviewer} approves"</p>
        :object => <p class="status danger">"{review.reviewer} objects"</p>
      }
    }
    if details.summary.status is :open and details.stakes is some(stakes) {
      if @missing > 0 {
        <p>"It needs {@missing} more to approve before it can be accepted."</p>
      } else if details.allowed.has(:accept) {
        <AcceptButton number={details.summary.number} stakes={stakes}/>
      } else {
        <p>"It's ready for one of your colleagues to accept."</p>
      }
    }
  </div>
}

view AcceptButton(number: Int, stakes: Stakes) {
  live decision = calls.deciding_on(stakes)

  <button
    class="primary"
    on.click={
      if stakes.objections > 0 {
        is_sure = await dialog.confirm("Accept this over an objection?", accept: "Accept anyway")
        if not is_sure { return }
      }

      await Server.accepting.accept(number, @decision.seen)
      toasts.show("The table has been corrected.", kind: :success)
    }
  >
    "Accept into the table"
  </button>
}

view WithdrawButton(number: Int) {
  <button
    on.click={
      if await dialog.confirm(
        "Withdraw this correction?",
        accept: "Withdraw it",
        is_destructive: true,
      ) {
        await Server.reviewing.withdraw(number)
      }
    }
  >
    "Withdraw"
  </button>
}
