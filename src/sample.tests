import server/scenarios { TestClient }
import ./account { signed_in }
import ./draft
import ./overview { revision }
import ./people { invited, researcher }

pub data Team { lead: TestClient, ann: TestClient, bo: TestClient, cy: TestClient, cy_id: Text }

// Opens the sample for review. Its trees score 20, 22 and 21.
pub fn sample_team() -> Team {
  (lead, (cy, cy_id)) = (signed_in("lead"), invited("cy"))
  lead.send(Server.draft.load_sample())
  lead.send(Server.draft.open_review(revision(lead)))
  Team { lead, ann: researcher("ann"), bo: researcher("bo"), cy, cy_id }
}
