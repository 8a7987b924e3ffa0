// One correction, with its evidence, its effect and its reviews.
import calls
import widgets/dialog
import widgets/toasts
import ../../share/review { Stakes }
import ../../share/tree_change
import ../../src/accepting
import ../../src/corrections { Details, Rival, Summary }
import ../../src/reviewing
import ./correction_marks { CorrectionMarks }
import ./discussion { Discussion }
import ./effect_panel { EffectPanel }
import ./layout { Shell }
import ./status_badge { StatusBadge }
import ./topics { TopicChange, TopicTitle, kind_of, obstacle_to, only_mark_of }
import ./tree_change_panel { TreeChangePanel }
import ./undo_button { UndoButton }

view CorrectionScreen(number: Int) at "/corrections/{number}" in Shell {
  live details = await Server.corrections.get(number)
  live summary = @details.summary
  live kind = kind_of(@summary.topic)
  live is_about_tree = @kind is :trees
  live has_many_marks = not @is_about_tree and only_mark_of(@summary.topic) is none
  live label = "{@kind.title} {number}"
  live needed = if @is_about_tree {
    tree_change.reviewers_needed
  } else {
    @details.effect?.reviewers_needed() else 1
  }

  <title>{@label}</title>
  <header>
    <hgroup>
      <h1><TopicTitle topic={@summary.topic}/></h1>
      <p class="row">
        <span>{@label}</span>
        if not @has_many_marks { <TopicChange topic={@summary.topic}/> }
        <StatusBadge summary={@summary} needed={@needed}/>
      </p>
    </hgroup>
    if @details.allowed.has(:withdraw) {
      <WithdrawButton number={number} noun={@kind.noun}/>
    }
    if @details.undoing is not :not_offered and @summary.topic is :marks(changes, _) {
      <UndoButton
        number={number}
        mark_count={changes.by_trait.size}
        is_offered={@details.undoing is :offered}
      />
    }
    if @details.may_propose_again {
      <a class="button" href="/corrections/{number}/again">"Propose again"</a>
    }
  </header>
  if @details.undoing is :blocked(why) { <p class="muted no-undo">{why}</p> }
  if @details.tree_change is some(change) {
    <TreeChangePanel change={change} effect={@details.effect} status={@summary.status}/>
  }
  if @summary.topic is :marks(changes, _) and @has_many_marks {
    standings = if @summary.status is :open { @details.effect?.before else [] } else { [] }
    <CorrectionMarks changes={changes} moves={@details.moves} trees={standings.map(it => it.name)}/>
  }
  <div class="with-aside">
    <Discussion details={@details}/>
    <aside class="stack">
      if @details.effect is some(effect) and not @is_about_tree {
        <div class="card stack">
          <h2>
            if @summary.status is :open {
              "Effect on today's scores"
            } else {
              "Effect when it was accepted"
            }
          </h2>
          <EffectPanel effect={effect}/>
          if only_mark_of(@summary.topic) is some(change) {
            <a href="/trees?tracing={change.cell.trait_name}">"Trace this trait on the trees"</a>
          }
        </div>
      }
      if not @details.would_supersede.is_empty() { <Rivals rivals={@details.would_supersede}/> }
      <Reviews details={@details} needed={@needed}/>
    </aside>
  </div>
}

view Rivals(rivals: [Rival]) {
  <div class="card stack rivals">
    <h2>"Accepting this would supersede"</h2>
    <ul class="list">
      for rival in rivals {
        <li>
          <div>
            <a href="/corrections/{rival.number}">"Correction {rival.number}"</a>
            " by {rival.author}, citing {rival.specimen}"
          </div>
        </li>
      }
    </ul>
    <p class="muted">"Each shares a mark with this one, and would be closed whole."</p>
  </div>
}

view Reviews(details: Details, needed: Int) {
  live missing = needed - details.summary.approvals

  <div class="card stack reviews">
    <h2>"Reviews"</h2>
    if details.reviews.is_empty() { <p class="muted">"Nobody has reviewed this."</p> }
    for i, review in details.reviews key i {
      match review.verdict {
        :approve if review.is_discounted => <p class="status">
          if details.summary.status is :open {
            "{review.reviewer}'s approval doesn't count, since their account is disabled"
          } else {
            "{review.reviewer}'s approval didn't count, since their account was disabled"
          }
        </p>
        :approve => <p class="status success">"{review.reviewer} approves"</p>
        :object => <p class="status danger">"{review.reviewer} objects"</p>
      }
    }
    if details.summary.status is :open and details.stakes is some(stakes) {
      if obstacle_to(details.summary.topic) is some(obstacle) {
        <div class="alert warning"><p>"It can't be accepted yet. {obstacle}"</p></div>
      } else if @missing > 0 {
        <p>"It needs {@missing} more to approve before it can be accepted."</p>
      } else if details.allowed.has(:accept) {
        <AcceptButton summary={details.summary} stakes={stakes}/>
      } else {
        <p>"It's ready for one of your colleagues to accept."</p>
      }
    }
  </div>
}

view AcceptButton(summary: Summary, stakes: Stakes) {
  live is_about_tree = summary.topic is :tree(_)
  live decision = calls.deciding_on(stakes)

  <button
    class="primary"
    on.click={
      if stakes.objections > 0 {
        is_sure = await dialog.confirm("Accept this over an objection?", accept: "Accept anyway")
        if not is_sure { return }
      }

      await Server.accepting.accept(summary.number, @decision.seen)
      done = if @is_about_tree {
        "The trees have been changed."
      } else {
        "The table has been corrected."
      }
      toasts.show(done, kind: :success)
    }
  >
    if @is_about_tree { "Accept this change" } else { "Accept into the table" }
  </button>
}

view WithdrawButton(number: Int, noun: Str) {
  <button
    on.click={
      if await dialog.confirm(
        "Withdraw this {noun}?",
        accept: "Withdraw it",
        is_destructive: true,
      ) {
        await Server.reviewing.withdraw(number)
      }
    }
  >
    "Withdraw"
  </button>
}
