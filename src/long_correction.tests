// The table of marks on a correction's page, when it has more rows than fit, and ten trees.
import test_tabs { BrowserTab, css }
import server/scenarios { becomes_true }
import ../share/examples { cell }
import ../share/review { Change }
import ../share/study { WrittenTree }
import ./draft
import ./helpers/accounts { researcher, signed_in }
import ./helpers/proposals { proposed }
import ./helpers/readings { revision }
import ./main { play }
import ./trees

with scenarios, test_tabs

const tree_names: List<Text> = [
  "Yi as an oviraptorosaur", "Scansoriopterygidae", "Yi as a troodontid",
  "Yi as an early bird", "Yi as a dromaeosaur", "Yi as a therizinosaur", "Yi beside Mei",
  "Yi branches off first", "Yi outside Paraves", "Yi as a compsognathid",
]

// A study of 100 traits and ten trees has a correction of `count` of Yi's marks. Each mark costs
// the trees that put Yi beside Mei nothing, and the others one change.
fn reviewers_tab(count: Int) -> BrowserTab {
  traits = List.filled_by(100, i => "Long feathers on the foot {i + 1}")
  var sheet = "Species\t{traits.join("\t")}"
  for (name, code) in [("Yi", "?"), ("Mei", "1"), ("Dilong", "0"), ("Zuolong", "0")] {
    sheet.add("\n{name}{"\t{code}".repeat(100)}")
  }

  lead = signed_in("lead")
  lead.send(Server.draft.paste_table(revision(lead), sheet))
  for i, name in tree_names {
    pairs = if i % 2 == 0 {
      "((Mei, Yi), (Dilong, Zuolong))"
    } else {
      "((Mei, Dilong), (Yi, Zuolong))"
    }

    lead.send(Server.trees.add(WrittenTree { name, pairs }))
  }

  lead.send(Server.draft.open_review(revision(lead)))
  marks =
    traits[..count].map(name => Change { cell: cell("Yi", name), from: :unknown, to: :present })
  tab = researcher("bo").open_tab("/corrections/{proposed(lead, marks)}")
  tab.resize(1_280, 800)
  tab
}

fn is_inside_table(tab: BrowserTab, target: Str) -> Bool {
  (inner, box) = (tab.bounding_box(target), tab.bounding_box(css(".marks-table")))
  box.y <= inner.y and inner.y + inner.height <= box.y + box.height + 1.0
}

test "the table says how many marks follow, until the last has been reached" {
  set_time_limit(2m)
  play(() => {
    tab = reviewers_tab(68)
    expect tab.count(css(".marks-table a")) == 68
    shown = List
      .filled_by(68, i => i + 1)
      .count(n => is_inside_table(tab, css(".marks-table tbody tr:nth-child({n})")))
    expect 0 < shown < 68 and tab.is_visible("Scroll for {68 - shown} more marks")
    sign = tab.bounding_box(css(".more-marks"))
    expect sign.y + sign.height <= 800.0

    tab.scroll_by(css(".marks-table"), 0.0, 5_000.0)
    expect becomes_true(5s, () => not tab.has_text(css(".more-marks"), "Scroll for"))
    expect is_inside_table(tab, "Long feathers on the foot 68")
  })
}

test "a table that fits has no such sign, and one that's too wide says so" {
  set_time_limit(2m)
  play(() => {
    tab = reviewers_tab(3)
    expect not tab.has_text(css(".more-marks"), "Scroll for")
    tab.resize(390, 800)
    expect becomes_true(5s, () => tab.is_visible("More columns"))
    tab.scroll_by(css(".marks-table"), 5_000.0, 0.0)
    expect becomes_true(5s, () => not tab.is_visible("More columns"))
  })
}

test "each +1 stands out from the 0s beside it, and no heading breaks inside a word" {
  set_time_limit(2m)
  play(() => {
    tab = reviewers_tab(68)
    row = ".marks-table tbody tr:first-child"
    expect tab.texts(css("{row} .move")).join(" ") == "0 +1 0 +1 0 +1 0 +1 0 +1"
    expect tab.texts(css("{row} .move:not(.muted)")).join(" ") == "+1 +1 +1 +1 +1"

    // “Scansoriopterygidae” takes one line, and “Yi as an oviraptorosaur” two.
    for width in [1_280, 390] {
      tab.resize(width, 800)
      headings = tab.bounding_boxes(css(".marks-table th:nth-child(n + 3) > *"))
      expect headings.size == 10 and headings[1].height < 24.0
      expect headings[0].height < 2.5 * headings[1].height
      expect not tab.overflows_horizontally(css(".marks-table th"))
    }
  })
}
