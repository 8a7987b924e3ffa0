import calls { Seen }
import server/access_test { Customer }
import server/scenarios { Reply, TestClient, anonymous, checkpoint }
import server/two_worlds
import ../share/examples { beak, cell, claws, crest, east, forget_claws, small_sheet }
import ../share/matrix { Mark }
import ../share/review { Change }
import ../share/study { WrittenTree }
import ./account
import ./draft
import ./helpers/accounts { invited, mailed_code, researcher, signed_in }
import ./helpers/proposals {
  accept_as, addition, approve, approved, carry, proposed, removal, renaming,
}
import ./helpers/readings { revision, study_seen_by }
import ./helpers/teams { open_small_study }
import ./main { play }
import ./outline
import ./people
import ./reset
import ./reviewing
import ./trees
import ./undoing

// This finds each export by itself, so it also covers those that are added later.
test "each route refuses those who may not use it" with scenarios {
  set_time_limit(5m)

  // The whole team works on one study, so this tests only the roles.
  access_test.run(with_open_study, set_up_reviews, [
    :shared("/*"),
    :untested("/_calls/draft/*"),
    :untested("/_calls/outline/remove_species"),
    :untested("/_calls/outline/remove_trait"),
    :untested("/_calls/trees/add"),
    :untested("/_calls/trees/update"),
    :untested("/_calls/trees/remove"),
  ])
}

// A draft's routes never work on an open study, and the reverse, so each kind has a test.
test "each of a draft's routes refuses those who may not use it" with scenarios {
  set_time_limit(5m)
  access_test.run(play, set_up_draft, [
    :shared("/*"),
    :untested("/_calls/accepting/*"),
    :untested("/_calls/corrections/*"),
    :untested("/_calls/history/*"),
    :untested("/_calls/reviewing/*"),
    :untested("/_calls/trees/propose_addition"),
    :untested("/_calls/trees/propose_rewrite"),
    :untested("/_calls/trees/propose_removal"),
    :untested("/_calls/undoing/*"),
  ])
}

// The test above lets a `:shared` route send anything. This one plays a scene twice, changing only
// a secret, and fails if any route then sends an outsider something different.
test "only a lead can tell what a member's email address is" with scenarios {
  set_time_limit(5m)
  two_worlds.run(play, worlds => {
    (lead, (bo, _)) = (signed_in("lead"), invited("bo"))
    _ = worlds.secretly_either(
      owner: lead,
      outsiders: [bo, anonymous()],
      () => lead.post_call(Server.people.invite("Ann", "ann@example.com", :researcher)),
      () => lead.post_call(Server.people.invite("Ann", "amy@example.com", :researcher)),
    )

    for outsider in [bo, anonymous()] { guess_address(outsider, revision(bo)) }
  })
}

// Someone who has only been invited is on no other screen, so here Ann also takes part.
test "nor does a member's work give their address away" with scenarios {
  set_time_limit(5m)

  // The outsiders would be handed Ann's own password. `guess_address` tries a wrong one instead.
  two_worlds.run(play, except: ["POST /_calls/account/sign_in"], worlds => {
    (lead, bo) = (open_small_study(), researcher("bo"))
    _ = (proposed(bo, [crest()]), approved(bo, [beak()], [lead]))
    _ = worlds.secretly_either(
      owner: lead,
      outsiders: [bo, anonymous()],
      () => take_part_as(lead, "ann"),
      () => take_part_as(lead, "amy"),
    )

    for outsider in [bo, anonymous()] { guess_address(outsider, revision(bo)) }
  })
}

// Ann joins with this address, and then reviews, accepts and proposes a correction.
fn take_part_as(lead: TestClient, mailbox: Str) -> Reply {
  since = checkpoint()
  reply = lead.post_call(Server.people.invite("Ann", "{mailbox}@example.com", :researcher))
  anonymous().send(Server.reset.set_password(mailed_code(mailbox, since), "a-password"))
  ann = signed_in(mailbox)
  approve(ann, 1)
  accept_as(ann, 2)
  _ = proposed(ann, [claws()])
  reply
}

// The test can't make up arguments for these, so each is sent the address that's in one world.
fn guess_address(outsider: TestClient, seen: Seen<Int>) {
  guess = "ann@example.com"
  for call in [
    Server.draft.paste_table(seen, small_sheet.replace("Wings", guess)),
    Server.draft.open_review(seen),
    Server.outline.add_trait(guess),
    Server.trees.add(WrittenTree { ..east, name: guess }),
    Server.account.sign_in(guess, "a-wrong-one"),
    Server.reset.send_link(guess),
  ] {
    _ = outsider.post_call(call)
  }

  _ = outsider.post_call(addition(WrittenTree { ..east, name: guess }))
}

// These list what's allowed after `except`, so that a route that's added later is refused too.
const only_for_members =
  "/_calls/* except /_calls/account/sign_in /_calls/reset/* /_calls/session /_calls/sign_out"

const only_for_leads = """
  /_calls/* except /_calls/account/* /_calls/reset/* /_calls/session /_calls/sign_out
  /_calls/overview/* /_calls/history/* /_calls/reviewing/propose /_calls/reviewing/give_verdict
  /_calls/reviewing/propose_marks /_calls/reviewing/comment
  /_calls/reviewing/withdraw /_calls/accepting/* /_calls/corrections/* /_calls/undoing/*
  """

fn with_open_study(scene: fn()) {
  play(() => {
    _ = open_small_study()
    scene()
  })
}

// This is called for each of two users, on one server.
fn set_up_users(name: Str) -> Customer {
  (user, signed_out, lead) = (researcher(name), researcher("old-{name}"), signed_in("lead"))
  expect signed_out.post("/_calls/sign_out", "").status() == 204
  (leaver, leaver_id) = invited("left-{name}", :lead)
  lead.send(Server.people.set_disabled(leaver_id, true))
  Customer {
    people: [copy user],
    staff: [lead],
    staff_only: ["/_calls/people/*"],
    refused: [(signed_out, only_for_members), (leaver, only_for_members), (user, only_for_leads)],
  }
}

fn set_up_reviews(name: Str) -> Customer {
  customer = set_up_users(name)
  (user, lead) = (customer.people[0], customer.staff[0])
  lead.send(Server.outline.add_trait(name))
  accept_as(lead, approved(user, [Change { ..beak(), cell: cell("Mei", name) }], [lead]))
  mistake = approved(user, [Change { ..beak(), cell: cell("Yi", name) }], [lead])
  accept_as(lead, mistake)
  lead.send(Server.undoing.undo(mistake, "Wrong tab"))
  lead.send(Server.reviewing.decline(proposed(user, [beak()]), "Not from that slab."))
  lead.send(Server.reviewing.give_verdict(proposed(user, [crest()]), :object, "That's a cast."))
  approve(lead, proposed(user, [beak()]))
  _ = (proposed(user, [Change { ..beak(), to: :absent }]), proposed(user, [forget_claws()]))
  _ = proposed(user, [crest(), claws()])
  pairs = study_seen_by(lead).candidates[1].written().pairs
  carry(lead.send(addition(WrittenTree { name, pairs })), [user, researcher("second-{name}")])
  _ = (lead.send(renaming(lead, 0, "West")), lead.send(removal(lead, 0)))
  customer
}

fn set_up_draft(name: Str) -> Customer {
  customer = set_up_users(name)
  lead = customer.staff[0]
  lead.send(Server.draft.start_over(revision(lead)))
  lead.send(Server.draft.paste_table(revision(lead), small_sheet))
  lead.send(Server.trees.add(east))
  lead.send(Server.draft.set_mark(beak().cell, Seen.of(Mark.unknown), :absent))
  lead.send(Server.outline.add_trait(name))
  lead.send(Server.outline.remove_species("Yi", revision(lead)))
  lead.send(Server.outline.remove_trait("Beak", revision(lead)))
  lead.send(Server.draft.start_over(revision(lead)))
  lead.send(Server.draft.load_sample())
  customer
}
