// Runs generated steps on both the server's accounts and a plain model of NOTES.md's rules for
// invitations.
import server/scenarios { TestClient, kill, start }
import ./helpers/accounts { can_join_by, invite_as, signed_in }
import ./main { play }
import ./people
import ./roles { Role }

type Name = dee | eve | fay | gus

// `link` is the one that works, until they've joined.
data Account {
  role: Role,
  sender: Text,
  link: Text? = none,
  has_joined: Bool = false,
  is_disabled: Bool = false,
}

// `links` has every link that was ever mailed, with whom it was for.
type Team {
  accounts: Map<Text, Account>,
  sessions: Map<Text, TestClient>,
  links: List<(Text, Text)> = [],
}

type Deed = invite(Role) | give_role(Role) | disable | enable | delete

// `by` picks one of the leads who can sign in.
type Step = act(by: u8, Name, Deed) | invite_then(Name, Role, Deed) | join(link: u8) | restart

fn Team.leads(self) -> List<Text> {
  @accounts.keys().filter(
    name => @accounts.get(name) is some(it)
      and it.role == :lead
      and it.has_joined
      and not it.is_disabled
  )
}

fn Team.session(self, name: Str) -> TestClient { @sessions.get(name) else never }

fn Team.invite(edit self, by: Str, name: Str, role: Role) {
  if @accounts.get(name) is some(it) and (it.has_joined or it.is_disabled) { return }
  link = invite_as(@session(by), name, role)
  @links.push((name, link))
  @accounts[name] = Account { role, sender: by, link }
}

fn Team.act(edit self, by: Str, name: Str, deed: Deed) {
  if by == name { return }
  if deed is :invite(role) { return @invite(by, name, role) }
  var account = copy @accounts.get(name) else return
  lead = @session(by)
  id = copy (lead.send(Server.people.list()).first_where(it => it.email == "{name}@example.com")
    else never).id
  match deed {
    :give_role(role) => {
      lead.send(Server.people.set_role(id, role))
      account.role = role
    }
    :disable => {
      lead.send(Server.people.set_disabled(id, true))
      (account.is_disabled, account.link) = (true, none)
    }
    :enable => {
      lead.send(Server.people.set_disabled(id, false))
      if account.is_disabled and account.has_joined { @sessions[name] = signed_in(name) }
      account.is_disabled = false
    }
    :delete => {
      if account.has_joined { return }
      lead.send(Server.people.withdraw(id))
      @accounts.retain((other, _) => other != name)
      return
    }
    :invite(_) => never
  }

  @accounts[name] = account
  if deed is :disable | :give_role(:researcher) {
    @accounts.retain((_, it) => it.has_joined or it.sender != name)
  }
}

fn Team.join(edit self, name: Str, link: Str) {
  is_live = @accounts.get(name)?.link == link
  expect can_join_by(link) == is_live
  if is_live and edit @accounts.get(name) is some(account) {
    (account.has_joined, account.link) = (true, none)
    @sessions[name] = signed_in(name)
  }
}

fn Team.expect_agreement(self) {
  listed = @session(@leads()[0]).send(Server.people.list())
  for person in listed {
    sender = @accounts.get(person.email.cut('@').0)?.sender else ""
    expect (person.invited_by else "") == (if sender == "lead" { "Team lead" } else { sender })
  }

  expect listed.map(it => (copy it.email, it.role == :lead, it.is_invited, it.is_disabled)).sorted()
    == @accounts
      .map(
        (name, it) => ("{name}@example.com", it.role == :lead, not it.has_joined, it.is_disabled)
      )
      .sorted()
}

test "a link works just while its last sender has stayed an enabled lead" (steps: [Step; 16])
    with scenarios {
  set_time_limit(2m)
  play(() => {
    var team = Team { accounts: Map(), sessions: Map() }
    team.accounts["lead"] = Account { role: :lead, sender: "", has_joined: true }
    team.sessions["lead"] = signed_in("lead")
    team.invite("lead", "dee", :lead)
    (_, first_link) = copy team.links[0]
    team.join("dee", first_link)
    for step in steps {
      leads = team.leads()
      match step {
        :act(by, name, deed) => team.act(leads[Int(by) % leads.size], name.name, deed)

        // Single acts seldom add up to this: one lead invites someone, and another acts on that
        // lead.
        :invite_then(name, role, deed) => {
          sender = leads[leads.size - 1]
          team.act(sender, name.name, :invite(role))
          team.act(leads[0], sender, deed)
        }
        :join(age) => {
          (name, link) = copy team.links[team.links.size - 1 - Int(age) % team.links.size]
          team.join(name, link)
        }
        :restart => {
          kill()
          start([])
        }
      }

      team.expect_agreement()
    }

    for (name, link) in copy team.links { team.join(name, link) }
  })
}
