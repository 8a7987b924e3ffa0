import test_tabs
import server/scenarios { anonymous }
import ./main { play }
import ./people { researcher }

test "a new server shows its members an empty study, and a visitor nothing"
    with scenarios, test_tabs {
  play(() => {
    expect researcher("ann").open_tab("/").is_visible("0 species, 0 traits")
    expect anonymous().send(Server.overview.get()) fails e and e.kind is :signed_out
  })
}
