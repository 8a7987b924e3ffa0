// A correction's evidence, what people have said about it, and the form for saying more.
import avatar { Avatar }
import icons { Icon }
import widgets/dialog
import widgets/relative_time { RelativeTime }
import ../../share/review { Deed, Note }
import ../../src/corrections { Details }
import ../../src/reviewing
import ./topics { kind_of }

pub view Discussion(details: Details) {
  live summary = details.summary

  <div class="stack">
    <ol class="thread">
      <Post person={@summary.author} did="proposed this" at={@summary.proposed_at}>
        if @summary.topic is :marks(_, specimen) {
          <p class="specimen">
            <Icon name={icons.bone}/><span>"Specimen "<strong>{specimen}</strong></span>
          </p>
        }
        if not details.reasoning.is_blank() { <p class="note">{details.reasoning}</p> }
      </Post>
      for i, remark in details.remarks key i {
        <Post person={remark.person} did={describe(remark.deed, details)} at={remark.at}>
          if remark.deed == :closed(:superseded) and details.superseded_by is some(winner) {
            <p class="note">"See "<a href="/corrections/{winner}">"correction {winner}"</a>"."</p>
          } else if not remark.note.is_blank() {
            <p class="note">{remark.note}</p>
          }
        </Post>
      }
    </ol>
    if details.allowed.has(:comment) { <ReplyForm details={details}/> }
  </div>
}

fn describe(deed: Deed, details: Details) -> Text {
  match deed {
    :commented => "commented"
    :reviewed(:approve) => "approved"
    :reviewed(:object) => "objected"
    :closed(:superseded) if details.summary.topic is :marks(changes, _) => {
      which = if changes.by_trait.size == 1 { "this mark" } else { "one of these marks" }
      did = if details.is_superseded_by_undo { "undid" } else { "accepted" }
      "{did} another correction to {which}"
    }
    :closed(:withdrawn) => "withdrew this"
    :closed(:undone) => "undid this"
    :closed(status) => "{status.name} this"
  }
}

pub view Post(person: Str, did: Str, at: Moment, children: view()) {
  <li>
    <Avatar name={person}/>
    <div>
      <p>
        <span class="deed"><strong>{person}</strong>" {did}"</span>" "
        <RelativeTime at={at} is_past={true} class="muted"/>
      </p>
      children()
    </div>
  </li>
}

type Reply = comment | approve | object | decline

view ReplyForm(details: Details) {
  live number = details.summary.number
  live hint = if details.summary.topic is :marks(_, _) {
    "What does the specimen show?"
  } else {
    ""
  }

  // Returns false if the person thought better of it.
  fn send(reply: Reply, note: Note) -> Bool {
    match reply {
      :comment => await Server.reviewing.comment(@number, note)
      :approve => await Server.reviewing.give_verdict(@number, :approve, note)
      :object => await Server.reviewing.give_verdict(@number, :object, note)
      :decline => {
        is_sure = await dialog.confirm(
          "Decline this {kind_of(details.summary.topic).noun}?",
          accept: "Decline it",
          is_destructive: true,
        )
        if not is_sure { return false }
        await Server.reviewing.decline(@number, note)
      }
    }

    true
  }

  <form class="card" on.submit={if await send(form) { form.reset() }}>
    <label>
      "Your note"
      <textarea name="note" rows="3" placeholder={@hint}></textarea>
    </label>
    <div class="row">
      if details.allowed.has(:review) {
        if details.my_verdict != :approve {
          <button class="primary" name="reply" value="approve">"Approve"</button>
        }
        if details.my_verdict != :object { <button name="reply" value="object">"Object"</button> }
      }
      <button name="reply" value="comment">"Comment"</button>
      if details.allowed.has(:decline) {
        <button class="ghost end" name="reply" value="decline">"Decline"</button>
      }
    </div>
  </form>
}
