// Long names have to be readable in full with no mouse to hover, and mustn't hide what's beside
// them.
import test_tabs { BrowserTab, css }
import server/scenarios { TestClient }
import ../share/study { WrittenTree }
import ./account { signed_in }
import ./main { play }
import ./overview { revision }
import ./draft
import ./trees

with scenarios, test_tabs

// The two species' names differ only at their ends.
fn enter_study(species: Str, trait_name: Str) -> TestClient {
  lead = signed_in("lead")
  sheet = "\t{trait_name}\n{species}1\t1\n{species}2\t0\nYi\t1\nMei\t?"
  lead.send(Server.draft.paste_table(revision(lead), sheet))
  pairs = "(({species}1, Yi), ({species}2, Mei))"
  lead.send(Server.trees.add(WrittenTree { name: "North", pairs }))
  lead
}

test "a tree shows which of two specimens is where" {
  set_time_limit(2m)
  play(() => {
    tab = enter_study("Sinornithosaurus millenii IVPP V1281", "Wings").open_tab("/trees")
    expect not tab.overflows_horizontally(css(".cladogram i"))
  })
}

test "a long trait leaves room for the marks on a phone" {
  set_time_limit(2m)
  play(() => {
    tab = enter_study("Rex", "Pennaceous feathers on the metatarsus longer than the bone")
      .open_tab("/")
    tab.resize(390, 800)
    mark = tab.bounding_boxes(css("td .mark"))[0]
    expect mark.x + mark.width < 374.0
  })
}
