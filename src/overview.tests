import test_tabs
import server/scenarios { anonymous }
import ./helpers/accounts { researcher }
import ./main { play }

test "a new server shows its members an empty study, and a visitor nothing"
    with scenarios, test_tabs {
  play(() => {
    expect researcher("ann").open_tab("/").is_visible("There's no table yet")
    expect anonymous().send(Server.overview.get()) fails e and e.kind is :signed_out
  })
}
