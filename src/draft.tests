import server/scenarios { TestClient }
import ../share/study { cell }
import ./account { signed_in }
import ./main { play }
import ./overview { revision, study_seen_by }
import ./people { invited, researcher }

// This is the table of `small_study`.
pub const small_sheet = """
  Species,Wings,Crest,Claws,Beak
  Mei,1,1,1,0
  Yi,1,0,0,0
  Dilong,0,?,?,0
  Zuolong,0,0,0,?
  """

test "a lead enters a table and changes a mark, which a researcher can't" with scenarios {
  play(() => {
    (lead, ann) = (signed_in("lead"), researcher("ann"))
    pasting = Server.draft.paste_table(revision(lead), small_sheet)
    marking = Server.draft.set_mark(cell("Yi", "Beak"), Seen.of(Mark.absent), :present)
    expect ann.send(pasting) fails e and e.message == "Only the team's lead can do that."
    lead.send(pasting)
    expect ann.send(marking) fails e and e.kind is :forbidden
    lead.send(marking)
    expect study_seen_by(ann).matrix.mark(cell("Yi", "Beak")) == :present
    expect lead.send(Server.draft.load_sample()) fails e and e.message.contains("table is empty")
    expect lead.send(Server.draft.open_review(revision(lead))) fails e
      and e.message.contains("two trees")
  })
}

test "a lead whose screen is behind can't overwrite or open another's work" with scenarios {
  play(() => {
    (lead, (other, _)) = (signed_in("lead"), invited("bo", :lead))
    behind = revision(other)
    lead.send(Server.draft.load_sample())
    marking = Server.draft.set_mark(cell("Mei", "Short tail"), Seen.of(Mark.unknown), :present)
    for call in [
      Server.draft.paste_table(behind, small_sheet),
      Server.draft.open_review(behind),
      marking,
    ] {
      expect other.send(call) fails e and e.code == "changed_elsewhere"
    }
  })
}

test "a pasted table has to have the species that the trees have" with scenarios {
  play(() => {
    lead = signed_in("lead")
    lead.send(Server.draft.load_sample())
    expect lead.send(Server.draft.paste_table(revision(lead), small_sheet)) fails e
      and e.message.contains("Remove the trees first")
  })
}

test "once review is open, not even a lead can edit the marks" with scenarios {
  play(() => {
    lead = signed_in("lead")
    lead.send(Server.draft.load_sample())
    lead.send(Server.draft.open_review(revision(lead)))
    marking = Server.draft.set_mark(cell("Mei", "Short tail"), Seen.of(Mark.absent), :present)
    for call in [
      marking,
      Server.draft.paste_table(revision(lead), small_sheet),
      Server.draft.load_sample(),
    ] {
      expect lead.send(call) fails e and e.message.contains("open for review")
    }
  })
}
