// Clicks and taps on the table's marks. A tab's own `click` first scrolls to its target and aims
// afresh, so these press a point of the window, as a person does.
import random
import test_tabs { BoundingBox, BrowserTab, css, wait }
import server/scenarios { TestClient }
import ../share/examples { cell }
import ../share/matrix { Cell, Mark }
import ../share/study { WrittenTree }
import ./draft
import ./helpers/readings { revision, study_seen_by }
import ./helpers/sample_changes { claw, foot, groove, mei_first }
import ./helpers/teams { sample_draft, sample_team }
import ./main { play }
import ./outline
import ./trees

with scenarios, test_tabs

type Pointer = mouse | finger

// In pixels, from the window's top left corner.
data Point { x: F64, y: F64 }

fn middle_of(box: BoundingBox) -> Point {
  Point { x: box.x + box.width / 2.0, y: box.y + box.height / 2.0 }
}

fn button_for(at: Cell) -> Text {
  css(`[aria-label^="` + "{at.species}, {at.trait_name}:" + `"]`)
}

fn press(tab: BrowserTab, pointer: Pointer, point: Point) {
  page = tab.bounding_box(css("body"))
  (x, y) = (point.x - page.x, point.y - page.y)
  match pointer {
    :mouse => {
      tab.point_at(css("body"), x, y)
      tab.pointer_down()
      tab.pointer_up()
    }
    :finger => {
      tab.finger_down(css("body"), x, y)
      tab.finger_up()
    }
  }
}

test "two clicks or taps in one place move that mark on twice, and no other" {
  set_time_limit(2m)
  pointer = each(Pointer.mouse, :finger)
  play(() => {
    lead = sample_draft()
    (tab, before) = (lead.open_tab("/"), study_seen_by(lead))
    if pointer is :finger {
      tab.resize(390, 800)
      tab.hover(button_for(claw().cell))
    }

    point = middle_of(tab.bounding_box(button_for(claw().cell)))
    press(tab, pointer, point)
    wait(1s)
    expect study_seen_by(lead) == before.with_mark(claw().cell, :present)
    press(tab, pointer, point)
    wait(1s)
    expect study_seen_by(lead) == before.with_mark(claw().cell, :absent)
  })
}

test "the first click on an open study's mark opens its form" {
  set_time_limit(2m)
  play(() => {
    tab = sample_team().ann.open_tab("/")
    tab.resize(1_366, 650)
    press(tab, :mouse, middle_of(tab.bounding_box(button_for(cell("Mei", "Vaned wing feathers")))))
    expect tab.texts(css("dialog h2")) == ["Mei: Vaned wing feathers"]
  })
}

test "a second tap doesn't drag the table to a mark that's partly out of view" {
  set_time_limit(2m)
  play(() => {
    lead = sample_draft()
    (tab, before) = (lead.open_tab("/"), study_seen_by(lead))
    (first, second) =
      (cell("Beipiaosaurus", "Short tail"), cell("Sinosauropteryx", "Fused tail tip"))
    tab.resize(390, 1_200)
    tab.scroll_by(css(".trait-grid"), 20.0, 0.0)
    was = tab.bounding_box(button_for(second))
    for at in [first, second] {
      press(tab, :finger, middle_of(tab.bounding_box(button_for(at))))
    }

    wait(1s)
    expect tab.bounding_box(button_for(second)) == was
    expect study_seen_by(lead) == before.with_mark(first, :unknown).with_mark(second, :unknown)
  })
}

test "a double click moves a draft's mark two steps" {
  set_time_limit(2m)
  play(() => {
    lead = sample_draft()
    (tab, before) = (lead.open_tab("/"), study_seen_by(lead))
    for mark in [Mark.absent, :present] {
      tab.double_click(button_for(claw().cell))
      wait(1s)
      expect study_seen_by(lead) == before.with_mark(claw().cell, mark)
    }
  })
}

// The form opens over the first of these marks, and beside the second.
test "a double click on an open study's mark leaves its form open" {
  set_time_limit(2m)
  at = each(claw().cell, cell("Confuciusornis", "Serrated teeth"))
  play(() => {
    tab = sample_team().ann.open_tab("/")
    tab.double_click(button_for(at))
    wait(1s)
    expect tab.texts(css("dialog h2")) == ["{at.species}: {at.trait_name}"]
    tab.click("Cancel")
    expect tab.count(css("dialog[open]")) == 0
  })
}

// ## Any click, anywhere

table Screen | width: Int | height: Int {
  phone      | 390        | 800
  tablet     | 768        | 900
  laptop     | 1_280      | 800
  short      | 1_366      | 650
}

// Returns a point in the part of the window where marks can be seen, clear of the names that stay
// in view, the scroll bars and a phone's row of links. `across` and `down` are from 0 to 1.
fn point_among_marks(tab: BrowserTab, screen: Screen, across: F64, down: F64) -> Point {
  (box, corner) =
    (tab.bounding_box(css(".trait-grid")), tab.bounding_box(css(".trait-grid th:first-child")))
  links = tab.bounding_box(css("nav"))
  foot = if links.y > 100.0 { links.y } else { F64(screen.height) }
  (left, right) = (corner.x + corner.width + 3.0, box.x + box.width - 18.0)
  (top, bottom) =
    (max(corner.y + corner.height, 56.0) + 3.0, min(box.y + box.height - 18.0, foot - 3.0))
  Point { x: left + (right - left) * across, y: top + (bottom - top) * down }
}

// None on the line between two cells.
fn cell_under(tab: BrowserTab, point: Point) -> Cell? {
  row = try tab.bounding_boxes(css("td:first-child"))
    .find_where(it => it.y + 1.5 < point.y < it.y + it.height - 1.5)
  column = try tab.bounding_boxes(css("th:not(:first-child)"))
    .find_where(it => it.x + 1.5 < point.x < it.x + it.width - 1.5)
  cell(tab.texts(css("th:not(:first-child)"))[column], tab.texts(css("td:first-child"))[row])
}

fn one_step_on(mark: Mark) -> Mark {
  steps = [Mark.unknown, :present, :absent, :unknown]
  steps[(steps.find(mark) else never) + 1]
}

// This table scrolls both ways on each screen, and its added rows are taller than a mark.
fn big_draft() -> TestClient {
  lead = sample_draft()
  for i in 0..8 {
    lead.send(Server.outline.add_trait("{i}: {"羽".repeat(i * 10)}".trim()))
    lead.send(Server.outline.add_species("Specimen {i}", "Mei"))
  }

  lead
}

// It presses the middle, the edges and the corners, where a mark is usually only partly in view,
// and scrolls at random before each. Generated inputs would take too long in a browser.
test "a press acts once on the mark that's under it, and moves nothing" {
  set_time_limit(5m)
  (screen, pointer) = (Screen.all[each(0..4)], each(Pointer.mouse, :finger))
  play(() => {
    lead = big_draft()
    tab = lead.open_tab("/")
    tab.resize(screen.width, screen.height)
    var rng = random.new(u64(screen.width)), pressed = 0
    for i in 0..18 {
      if i == 9 {
        lead.send(Server.draft.open_review(revision(lead)))
        tab.reload()
      }

      tab.scroll_by(css(".trait-grid"), rng.float() * 500.0 - 200.0, rng.float() * 500.0 - 200.0)
      tab.scroll_by(css(".grid-tools"), 0.0, rng.float() * -200.0)
      point = point_among_marks(tab, screen, F64(i % 3) / 2.0, F64(i / 3 % 3) / 2.0)
      aimed = cell_under(tab, point) else continue
      (before, place) = (study_seen_by(lead), tab.bounding_box(button_for(aimed)))
      press(tab, pointer, point)
      pressed += 1
      wait(1s)
      if before.is_open {
        expect tab.texts(css("dialog h2")) == ["{aimed.species}: {aimed.trait_name}"]
        tab.press("escape")
      } else {
        expect study_seen_by(lead)
          == before.with_mark(aimed, one_step_on(before.matrix.mark(aimed)))
      }

      expect tab.bounding_box(button_for(aimed)) == place
    }

    expect pressed >= 12
  })
}

type Gesture = click | double_click | tap | double_tap | enter

// Returns how many steps it should move the mark. Enter needs the cursor to be there already.
fn perform(tab: BrowserTab, gesture: Gesture, target: Str) -> Int {
  match gesture {
    :click => tab.click(target)
    :double_click => tab.double_click(target)
    :tap => tab.tap(target)
    :double_tap => for _ in 0..2 { tab.tap(target) }
    :enter => tab.press("enter")
  }

  if gesture is :double_click | :double_tap { 2 } else { 1 }
}

// Three steps too many would leave a mark looking right, so this counts the saves too.
test "each press is one step, whatever it follows and however late the last is answered" {
  set_time_limit(5m)
  is_slow = each(false, true)
  play(() => {
    lead = sample_draft()
    (tab, targets) = (lead.open_tab("/"), [claw().cell, groove().cell, foot().cell])
    var study = study_seen_by(lead), saves = revision(lead).value
    for i, first in Gesture.all {
      for j, second in Gesture.all {
        if is_slow { tab.set_network(:late_reply(1s)) }
        at = targets[(i + j) % 3]
        for gesture in [Gesture.click, first, second] {
          for _ in 0..perform(tab, gesture, button_for(at)) {
            study = study.with_mark(at, one_step_on(study.matrix.mark(at)))
            saves += 1
          }
        }

        wait(3s)
        expect revision(lead).value == saves and study_seen_by(lead) == study
      }
    }
  })
}

// A click in a draft changes the scores and the count of unknowns, which are above the table.
test "the table is in the same place whatever its marks are, at any width" {
  set_time_limit(5m)
  added_trees = each(0, 7)
  play(() => {
    lead = sample_draft()
    for i in 0..added_trees {
      lead.send(Server.trees.add(WrittenTree { ..mei_first, name: "Mei branches off first, {i}" }))
    }

    (tab, matrix) = (lead.open_tab("/"), study_seen_by(lead).matrix)
    usual = table_tops(tab)
    for code in ["?", "1"] {
      rows = matrix.species.map(name => name + "\t{code}".repeat(matrix.traits.size))
      sheet = "\t{matrix.traits.join("\t")}\n{rows.join("\n")}"
      lead.send(Server.draft.paste_table(revision(lead), sheet))
      tab.reload()
      expect table_tops(tab) == usual
    }
  })
}

fn table_tops(tab: BrowserTab) -> List<(Int, F64)> {
  var tops = List<(Int, F64)>()
  for width in 320..1_280 by 20 {
    tab.resize(width, 800)
    tops.push((width, tab.bounding_box(css(".trait-grid")).y))
  }

  tops
}
