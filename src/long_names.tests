// Long names have to be readable in full with no mouse to hover, and mustn't hide what's beside
// them.
import test_tabs { BrowserTab, css }
import server/scenarios { TestClient }
import ../share/examples { cell }
import ../share/review { Change }
import ../share/study { WrittenTree }
import ./draft
import ./helpers/accounts { signed_in }
import ./helpers/proposals { approve, carry, proposed, renaming }
import ./helpers/readings { revision }
import ./helpers/teams { Team, sample_team }
import ./main { play }
import ./outline
import ./people
import ./trees
import ./undoing

with scenarios, test_tabs

// The two species' names differ only at their ends.
fn enter_study(species: Str, trait_name: Str) -> TestClient {
  lead = signed_in("lead")
  sheet = "\t{trait_name}\n{species}1\t1\n{species}2\t0\nYi\t1\nMei\t1"
  lead.send(Server.draft.paste_table(revision(lead), sheet))
  pairs = "(({species}1, Yi), ({species}2, Mei))"
  lead.send(Server.trees.add(WrittenTree { name: "North", pairs }))
  lead
}

test "a tree shows which of two specimens is where" {
  set_time_limit(2m)
  play(() => {
    tab = enter_study("Sinornithosaurus millenii IVPP V1281", "Wings").open_tab("/trees")
    expect not tab.overflows_horizontally(css(".cladogram i"))
  })
}

test "a long trait leaves room for the marks on a phone" {
  set_time_limit(2m)
  play(() => {
    tab = enter_study("Rex", "Pennaceous feathers on the metatarsus longer than the bone")
      .open_tab("/")
    tab.resize(390, 800)
    mark = tab.bounding_boxes(css("td .mark"))[0]
    expect mark.x + mark.width < 374.0
  })
}

// Names are made by repeating these, which have wide or narrow letters, and may have no spaces.
const syllables: List<Text> = ["Mei long ", "W", "龙"]

fn longest(syllable: Str, length: Int) -> Text {
  syllable.repeat(length / syllable.char_count()).trim()
}

fn expect_whole(tab: BrowserTab, names: Str) {
  expect tab.count(css(names)) > 0
  expect not tab.overflows_horizontally(css(names)) and not tab.overflows_horizontally(css("html"))
}

test "the longest names are shown whole, beside their marks and their branches" {
  set_time_limit(5m)
  (syllable, width) = (syllables[each(0..3)], each(390, 1_280))
  play(() => {
    trait_name = longest(syllable, 80)
    tab = enter_study(longest(syllable, 39), trait_name).open_tab("/")
    tab.resize(width, 800)
    expect_whole(tab, ".trait-grid th, .trait-grid td")
    cells = tab.bounding_boxes(css(".trait-grid td"))
    expect cells[1].x + cells[1].width <= F64(width)

    tab.click("Trees")
    tab.type("Trace a trait", trait_name)
    expect_whole(tab, ".cladogram li, .cladogram i")

    // The one change is the loss on the branch to the second species, which is in the third row.
    (loss, rows) =
      (tab.bounding_box(css(".change circle")), tab.bounding_boxes(css(".cladogram li")))
    expect (loss.y + loss.height / 2.0 - (rows[2].y + rows[2].height / 2.0)).abs() < 1.0
    for i, name in tab.bounding_boxes(css(".cladogram i")) { expect name.height <= rows[i].height }
  })
}

test "a proposal's page has room for a tree's longest names, and for why an approval doesn't count" {
  set_time_limit(5m)
  (syllable, width) = (syllables[each(0..3)], each(390, 1_280))
  play(() => {
    Team { lead, ann, bo, cy, cy_id } = sample_team()
    carry(lead.send(renaming(lead, 0, "{longest(syllable, 79)}1")), [ann, bo])
    approve(cy, lead.send(renaming(lead, 0, "{longest(syllable, 79)}2")))
    lead.send(Server.people.set_disabled(cy_id, true))
    tab = ann.open_tab("/corrections/2")
    tab.resize(width, 800)
    expect_whole(tab, "h1, .tree-sides .card, .tree-sides .list div, .reviews")
    tab.visit("/history")
    expect_whole(tab, ".history .row")
  })
}

test "the screens for many marks have room for the longest names" {
  set_time_limit(5m)
  (syllable, width) = (syllables[each(0..3)], each(390, 1_280))
  play(() => {
    Team { lead, ann, bo, .. } = sample_team()
    (species, trait_name) = (longest(syllable, 40), longest(syllable, 80))
    lead.send(Server.outline.add_species(species, "Mei"))
    lead.send(Server.outline.add_trait(trait_name))
    carry(lead.send(renaming(lead, 0, longest(syllable, 80))), [ann, bo])

    tab = ann.open_tab("/")
    tab.resize(width, 800)
    tab.type("Species to correct", species)
    expect_whole(tab, ".species-picker")
    tab.click("Correct its marks")
    for name in [trait_name, "Short tail"] { tab.click("{name}: present") }
    expect_whole(tab, "h1, .entries, .entries td, .effect")
    tab.type("Specimen", longest(syllable, 80))
    tab.click("Propose")
    expect_whole(tab, "h1, .marks-table th, .marks-table td, .effect")

    carry(2, [bo, lead])
    tab.visit("/history")
    expect_whole(tab, ".history .row, .corrected li, .grounds")

    forgetting = Change { cell: cell(species, trait_name), from: :present, to: :unknown }
    carry(proposed(ann, [forgetting]), [bo])
    bo.send(Server.undoing.undo(3, longest(syllable, 2_000)))
    bos = bo.open_tab("/corrections/2")
    bos.resize(width, 800)
    expect_whole(bos, ".no-undo")
    bos.visit("/history")
    expect_whole(bos, ".history .row, .history .note")
  })
}
