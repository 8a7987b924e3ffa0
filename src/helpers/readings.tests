// What someone's screen would be told, as things stand now.
import calls { Seen }
import server/scenarios { TestClient }
import ../../share/matrix { Mark }
import ../../share/review { Change, Status }
import ../../share/scoring
import ../../share/study { Study }
import ../corrections { Details }
import ../overview

pub fn study_seen_by(person: TestClient) -> Study { person.send(Server.overview.get()).study }

pub fn revision(person: TestClient) -> Seen<Int> {
  Seen.of(person.send(Server.overview.get()).revision)
}

// What the table has now in each of these cells.
pub fn marks_at(reader: TestClient, changes: [Change]) -> List<Mark> {
  matrix = study_seen_by(reader).matrix
  changes.map(it => matrix.mark(it.cell))
}

pub fn scores(reader: TestClient) -> List<Int> {
  scoring.standings(study_seen_by(reader)).map(it => it.score)
}

pub fn leaders(reader: TestClient) -> List<Text> {
  scoring.leaders(scoring.standings(study_seen_by(reader)))
}

pub fn details(reader: TestClient, number: Int) -> Details {
  reader.send(Server.corrections.get(number))
}

pub fn scores_after(reader: TestClient, number: Int) -> List<Int> {
  (details(reader, number).effect else never).after.map(it => it.score)
}

// The oldest come first.
pub fn statuses(reader: TestClient) -> List<Status> {
  reader.send(Server.corrections.list()).reversed().map(it => it.status)
}
