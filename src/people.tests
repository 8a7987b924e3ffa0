import tasks
import test_tabs { css, open_tab }
import server/scenarios { TestClient, anonymous, checkpoint, kill, start, wait }
import ./account
import ./helpers/accounts {
  can_join_by, id_of, invite_as, invited, mailed_code, researcher, signed_in,
}
import ./main { play }
import ./people
import ./reset

test "a lead invites another, demotes them, and disables them" with scenarios, test_tabs {
  play(() => {
    (office, since) = (signed_in("lead").open_tab("/account"), checkpoint())
    office.click("People")
    office.type("Their name", "ann")
    office.type("Their email", "ann@example.com")
    office.type("Their role", "lead")
    office.click("Invite")
    anonymous().send(Server.reset.set_password(mailed_code("ann", since), "a-password"))

    ann = signed_in("ann")
    expect ann.send(Server.people.list()).size == 2
    office.click("Make ann@example.com researcher")
    expect ann.send(Server.people.list()) fails e and e.kind is :forbidden
    office.click("Disable ann@example.com")
    expect ann.send(Server.people.list()) fails e and e.kind is :signed_out
  })
}

test "a researcher can't make themselves a reviewer by an invitation, or change an account"
    with scenarios {
  play(() => {
    ((ann, ann_id), (_, bo_id)) = (invited("ann"), invited("bo"))
    inviting = Server.people.invite("cy", "cy@example.com", :researcher)
    expect ann.send(inviting) fails e and e.kind is :forbidden
    expect ann.send(Server.people.set_role(ann_id, :lead)) fails e and e.kind is :forbidden
    expect ann.send(Server.people.set_disabled(bo_id, true)) fails e and e.kind is :forbidden
  })
}

test "a lead can disable another, even the first, but not themselves" with scenarios {
  play(() => {
    ((ann, ann_id), first) = (invited("ann", :lead), signed_in("lead"))
    ann.send(Server.people.set_disabled(id_of(ann, "lead"), true))
    expect first.send(Server.people.list()) fails e and e.kind is :signed_out
    expect ann.send(Server.people.set_disabled(ann_id, true)) fails e and e.kind is :forbidden
  })
}

test "an invitation can be deleted, but not a member whose name the history needs" with scenarios {
  play(() => {
    (lead, (_, ann_id), since) = (signed_in("lead"), invited("ann"), checkpoint())
    lead.send(Server.people.invite("bo", "bo@example.com", :researcher))
    code = mailed_code("bo", since)
    lead.send(Server.people.withdraw(id_of(lead, "bo")))
    expect anonymous().send(Server.reset.set_password(code, "a-password")) fails _
    expect lead.send(Server.people.withdraw(ann_id)) fails _

    lead.send(Server.people.invite("bo", "bob@example.com", :researcher))
    expect lead.send(Server.people.list()).map(it => it.name).sorted() == ["Team lead", "ann", "bo"]
  })
}

test "nobody is invited under a colleague's name" with scenarios {
  play(() => {
    (lead, _) = (signed_in("lead"), researcher("ann"))
    expect lead.send(Server.people.invite(" ANN", "amy@example.com", :researcher)) fails e
      and e.message.contains("already has that name")
    expect lead.send(Server.people.list()).size == 2
  })
}

test "a lead who's added by the settings doesn't get a colleague's name" with scenarios {
  play(() => {
    for name in ["second", "third"] { start(["ADMIN_EMAIL={name}@example.com"]) }
    expect signed_in("third").send(Server.people.list()).map(it => it.name).sorted()
      == ["Team lead", "Team lead 2", "Team lead 3"]
  })
}

// ## Invitations from a lead who's disabled or demoted

test "People says who last invited each person, whether or not they've joined"
    with scenarios, test_tabs {
  play(() => {
    (lead, (dee, _)) = (signed_in("lead"), invited("dee", :lead))
    expect can_join_by(invite_as(dee, "gus"))
    _ = (invite_as(dee, "eve"), invite_as(dee, "fay"), invite_as(lead, "fay"))
    expect lead.open_tab("/people").texts(css("li small")) == [
      "lead@example.com · lead",
      "dee@example.com · lead", "Invited by Team lead",
      "gus@example.com · researcher", "Invited by dee",
      "eve@example.com · researcher · invited", "Invited by dee",
      "fay@example.com · researcher · invited", "Invited by Team lead",
    ]
  })
}

fn names_listed(lead: TestClient) -> List<Text> {
  lead.send(Server.people.list()).map(it => it.name).sorted()
}

test "disabling a lead ends their unused invitations for good, and no others" with scenarios {
  play(() => {
    (lead, (dee, dee_id)) = (signed_in("lead"), invited("dee", :lead))
    expect can_join_by(invite_as(dee, "gus"))
    (eve, fay, hal) = (invite_as(dee, "eve", :lead), invite_as(dee, "fay"), invite_as(lead, "hal"))
    lead.send(Server.people.set_disabled(dee_id, true))
    expect not can_join_by(eve) and not can_join_by(fay)
    expect names_listed(lead) == ["Team lead", "dee", "gus", "hal"]

    wait(1h)  // Nobody is sent a second link soon after their first.
    since = checkpoint()
    for name in ["eve", "fay"] {
      anonymous().send(Server.reset.send_link("{name}@example.com"))
    }

    wait(1m)
    expect since.outgoing_calls("MAIL").is_empty()
    expect can_join_by(hal) and signed_in("gus").send(Server.account.my_name()) == "gus"
    expect lead.send(Server.people.list()).first_where(it => it.name == "gus")?.invited_by == "dee"

    kill()
    start([])
    expect not can_join_by(eve)
    lead.send(Server.people.set_disabled(dee_id, false))
    expect not can_join_by(eve) and can_join_by(invite_as(lead, "fay"))
  })
}

test "disabling a lead doesn't end the invitations of a lead whom they invited"
    with scenarios, test_tabs {
  play(() => {
    (lead, (dee, dee_id)) = (signed_in("lead"), invited("dee", :lead))
    expect can_join_by(invite_as(dee, "eve", :lead))
    fay = invite_as(signed_in("eve"), "fay")
    lead.send(Server.people.set_disabled(dee_id, true))
    expect can_join_by(fay)
    expect lead.open_tab("/people").texts(css("li small"))[3..] == [
      "eve@example.com · lead", "Invited by dee",
      "fay@example.com · researcher", "Invited by eve",
    ]
  })
}

test "demoting a lead ends the invitations that they were the last to send" with scenarios {
  play(() => {
    (lead, (dee, dee_id)) = (signed_in("lead"), invited("dee", :lead))
    (eve, _, fay) = (invite_as(dee, "eve"), invite_as(dee, "fay"), invite_as(lead, "fay"))
    lead.send(Server.people.set_role(dee_id, :researcher))
    expect not can_join_by(eve) and can_join_by(fay)
    lead.send(Server.people.set_role(dee_id, :lead))
    expect not can_join_by(eve)
  })
}

test "a lead who's being shut out can't slip an invitation through" with scenarios {
  is_demoted = each(false, true)
  play(() => {
    (lead, (dee, dee_id)) = (signed_in("lead"), invited("dee", :lead))
    eve = invite_as(dee, "eve", :lead)
    racing = [
      (
        lead,
        if is_demoted {
          Server.people.set_role(dee_id, :researcher)
        } else {
          Server.people.set_disabled(dee_id, true)
        },
      ),
      (dee, Server.people.invite("fay", "fay@example.com", :lead)),
      (anonymous(), Server.reset.set_password(eve, "a-password")),
    ]

    simulate(only: [], () => {
      statuses = tasks.map_index(3, i => racing[i].0.post_call(racing[i].1).status())
      expect statuses[0] < 300 and statuses.all(it => it < 500)
      expect lead.send(Server.people.list()).all(it => not it.is_invited)

      // Eve is in only if she joined first, and then the lead can see who invited her.
      expect lead.send(Server.people.list()).first_where(it => it.name == "eve")?.invited_by
        == (if statuses[2] < 300 { some("dee") } else { none })
    })
  })
}
