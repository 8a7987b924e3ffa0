import calls { Seen }
import test_tabs
import server/scenarios { TestClient, anonymous }
import ./main { play }
import ./people { researcher }

pub fn study_seen_by(person: TestClient) -> Study { person.send(Server.overview.get()).study }

pub fn revision(person: TestClient) -> Seen<Int> {
  Seen.of(person.send(Server.overview.get()).revision)
}

test "a new server shows its members an empty study, and a visitor nothing"
    with scenarios, test_tabs {
  play(() => {
    expect researcher("ann").open_tab("/").is_visible("There's no table yet")
    expect anonymous().send(Server.overview.get()) fails e and e.kind is :signed_out
  })
}
