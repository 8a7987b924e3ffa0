import server/scenarios { TestClient }
import ../share/matrix { Mark }
import ../share/review { Change }
import ../share/study { WrittenTree, cell }
import ./account { signed_in }
import ./overview { revision }
import ./people { invited, researcher }
import ./draft

pub data Team { lead: TestClient, ann: TestClient, bo: TestClient, cy: TestClient, cy_id: Text }

// Opens the sample for review. Its trees score 20, 22 and 21.
pub fn sample_team() -> Team {
  (lead, (cy, cy_id)) = (signed_in("lead"), invited("cy"))
  lead.send(Server.draft.load_sample())
  lead.send(Server.draft.open_review(revision(lead)))
  Team { lead, ann: researcher("ann"), bo: researcher("bo"), cy, cy_id }
}

// This scores 21.
pub const mei_first = WrittenTree {
  name: "Mei first",
  pairs: "(Sinosauropteryx, (Beipiaosaurus, ((Caudipteryx, Epidexipteryx), (Mei, ((Microraptor, Anchiornis), (Jeholornis, Confuciusornis))))))",
}

// This leaves 20, 21 and 20, so the third tree comes to share the lead.
pub fn foot() -> Change {
  Change { cell: cell("Anchiornis", "Long feathers on the foot"), from: :present, to: :absent }
}

pub fn claw() -> Change {
  Change { cell: cell("Anchiornis", "Sickle claw on second toe"), from: :unknown, to: :present }
}

pub fn groove() -> Change {
  Change { ..claw(), cell: cell("Anchiornis", "Groove along the lower jaw") }
}

// These two cancel out.
pub fn the_pair() -> List<Change> { [foot(), claw()] }

pub fn meis_foot(to: Mark) -> Change {
  Change { cell: cell("Mei", "Long feathers on the foot"), from: :unknown, to }
}
