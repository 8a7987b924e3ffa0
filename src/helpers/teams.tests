// Where scenes start from.
import server/scenarios { TestClient }
import ../../share/examples { north, small_sheet, south }
import ../../share/review { Change }
import ../draft
import ../trees
import ./accounts { invited, researcher, signed_in }
import ./proposals { accept_as, approved, proposed }
import ./readings { revision }
import ./sample_changes { anns_marks, claw, foot, groove, tail }

pub data Team { lead: TestClient, ann: TestClient, bo: TestClient, cy: TestClient, cy_id: Text }

fn team_of(lead: TestClient) -> Team {
  (cy, cy_id) = invited("cy")
  Team { lead, ann: researcher("ann"), bo: researcher("bo"), cy, cy_id }
}

// ## The small study

// Has the lead enter `small_study` as a draft, and returns the lead.
pub fn enter_small_study() -> TestClient {
  lead = signed_in("lead")
  lead.send(Server.draft.paste_table(revision(lead), small_sheet))
  for written in [north, south] { lead.send(Server.trees.add(written)) }
  lead
}

pub fn open_small_study() -> TestClient {
  lead = enter_small_study()
  lead.send(Server.draft.open_review(revision(lead)))
  lead
}

// Opens `small_study` for review. Its trees score 3 and 4.
pub fn small_team() -> Team { team_of(open_small_study()) }

// ## The sample

pub fn sample_draft() -> TestClient {
  lead = signed_in("lead")
  lead.send(Server.draft.load_sample())
  lead
}

// Opens the sample for review. Its trees score 20, 22 and 21.
pub fn sample_team() -> Team {
  lead = sample_draft()
  lead.send(Server.draft.open_review(revision(lead)))
  team_of(lead)
}

// Bo approves and accepts Ann's correction as number 1, which leaves 21, 24 and 23.
pub fn after_anns() -> Team {
  team = sample_team()
  accept_as(team.bo, approved(team.ann, anns_marks(), [team.bo]))
  team
}

// Ann's is number 1, the lead's is 2, and Cy's, which shares two marks with Ann's, is 3.
pub fn propose_three(team: Team) {
  _ = approved(team.ann, [foot(), claw(), groove()], [team.bo])
  _ = proposed(team.lead, [tail()])
  _ = proposed(team.cy, [Change { ..claw(), to: :absent }, groove()])
}
