import server/scenarios { wait }
import ../share/examples { beak, cell, claws, crest, east, together }
import ./corrections
import ./helpers/accounts { researcher }
import ./helpers/proposals { addition, approve, proposed, proposing }
import ./helpers/readings { details }
import ./helpers/teams { Team, enter_small_study, open_small_study, small_team }
import ./main { play }

test "a draft can't be corrected" with scenarios {
  play(() => {
    lead = enter_small_study()
    expect proposed(lead, [beak()]) fails e and e.message.contains("still a draft")
    expect lead.send(proposing([crest(), claws()])) fails e and e.message.contains("still a draft")
  })
}

test "a correction cites a specimen, and changes a mark from what it is now" with scenarios {
  play(() => {
    lead = open_small_study()
    expect proposed(lead, [Change { ..beak(), to: :unknown }]) fails e
      and e.message == "That's already marked unknown."
    expect proposed(lead, [Change { ..beak(), from: :absent }]) fails e
      and e.message.contains("Look again")
    expect proposed(lead, [Change { ..beak(), cell: cell("Rex", "Beak") }]) fails e
      and e.kind is :not_found

    change = `"cell":{"species":"Mei","trait_name":"Beak"},"seen":"absent","to":"present"`
    uncited =
      lead.post("/_calls/reviewing/propose", `{"specimen":" ","reasoning":"",` + change + `}`)
    expect uncited.contains("Cite a specimen")
    expect proposed(lead, [beak()]) == 1
  })
}

test "a correction of many marks has just those that would change, and needs one" with scenarios {
  play(() => {
    (lead, unchanged) = (open_small_study(), Change { ..claws(), to: :unknown })
    nothing =
      Server.reviewing.propose_marks(MarkChanges { species: "Rex", by_trait: Map() }, "V1", "")
    for call in [proposing([unchanged]), nothing] {
      expect lead.send(call) fails e and e.message.starts_with("That would change nothing.")
    }

    for stray in [cell("Dilong", "Tail"), cell("Rex", "Claws")] {
      expect lead.send(proposing([Change { ..claws(), cell: stray }, crest()])) fails e
        and e.kind is :not_found
    }

    expect proposed(lead, [crest(), unchanged]) == 1
    expect details(lead, 1).summary.topic == :marks(together([crest()]), "LPM B00169")
  })
}

test "nothing is proposed if one mark isn't what its author saw" with scenarios {
  play(() => {
    lead = open_small_study()
    stale = Change { ..claws(), from: :absent, to: each(:present, :absent, :unknown) }
    :stopped(marks) = lead.send(proposing([crest(), stale])) else never
    expect marks.into_list() == [("Claws", :unknown)]
    expect lead.send(Server.corrections.list()).is_empty()
  })
}

test "each person can do only their own part" with scenarios {
  play(() => {
    Team { lead, ann, bo, .. } = small_team()
    number = proposed(ann, [beak()])
    expect approve(ann, number) fails e and e.message == "You can't review your own correction."
    expect approve(lead, proposed(lead, [claws()])) fails e and e.kind is :forbidden
    expect lead.send(Server.reviewing.withdraw(number)) fails e and e.kind is :forbidden
    expect bo.send(Server.reviewing.decline(number, "No.")) fails e and e.kind is :forbidden
    expect lead.send(Server.reviewing.decline(proposed(lead, [crest()]), "No.")) fails e
      and e.message.contains("withdraw it instead")
    expect approve(bo, 99) fails e and e.kind is :not_found

    ann.send(Server.reviewing.withdraw(number))
    expect approve(bo, number) fails e
      and e.message == "This correction has already been withdrawn."
  })
}

test "objecting, declining and commenting all need some words" with scenarios {
  play(() => {
    lead = open_small_study()
    number = proposed(researcher("ann"), [beak()])
    for call in [
      Server.reviewing.give_verdict(number, :object, " "),
      Server.reviewing.decline(number, ""),
      Server.reviewing.comment(number, ""),
    ] {
      expect lead.send(call) fails e and e.field == "note"
    }
  })
}

test "a specimen that can't be seen isn't a citation" with scenarios {
  play(() => {
    lead = open_small_study()
    of_one = Server.reviewing.propose(beak().cell, Seen.of(Mark.unknown), :present, "\u{200e}", "")
    expect lead.send(of_one) fails e and e.field == "specimen"
    expect lead.send(proposing([crest(), claws()], specimen: "\u{200e}")) fails e
      and e.field == "specimen"
  })
}

test "a person can post 1,000 times in a day, and then only they have to wait" with scenarios {
  set_time_limit(5m)
  play(() => {
    Team { lead, ann, bo, .. } = small_team()
    (bos, anns) = (proposed(bo, [beak()]), proposed(ann, [crest()]))
    commenting = Server.reviewing.comment(bos, "Again.")
    for _ in 0..333 {
      _ = proposed(ann, [crest(), claws()])
      approve(ann, bos)
      ann.send(commenting)
    }

    wait(23h)
    expect proposed(ann, [claws()]) fails e and e.message.contains("Try again later")
    expect ann.send(proposing([claws()])) fails e and e.message.contains("Try again later")
    expect approve(ann, bos) fails e and e.message.contains("Try again later")
    expect ann.send(commenting) fails e and e.message.contains("Try again later")
    lead.send(commenting)
    ann.send(Server.reviewing.withdraw(anns))

    wait(61m)
    ann.send(commenting)
  })
}

test "proposals about the trees come out of the same allowance" with scenarios {
  set_time_limit(5m)
  play(() => {
    lead = open_small_study()
    first = lead.send(addition(east))
    for _ in 0..999 { lead.send(Server.reviewing.comment(first, "Again.")) }
    expect lead.send(addition(east)) fails e and e.message.contains("Try again later")
    expect proposed(lead, [beak()]) fails e and e.message.contains("Try again later")
    lead.send(Server.reviewing.withdraw(first))
  })
}
