// Clicks and taps on the table's marks. A tab's own `click` first scrolls to its target and aims
// afresh, so these press a point of the window, as a person does.
import test_tabs { BoundingBox, BrowserTab, css, wait }
import server/scenarios { TestClient }
import ../share/matrix { Cell }
import ../share/study { cell }
import ./account { signed_in }
import ./main { play }
import ./overview { study_seen_by }
import ./sample { claw, sample_team }
import ./draft

with scenarios, test_tabs

type Pointer = mouse | finger

// In pixels, from the window's top left corner.
data Point { x: F64, y: F64 }

fn middle_of(box: BoundingBox) -> Point {
  Point { x: box.x + box.width / 2.0, y: box.y + box.height / 2.0 }
}

fn button_for(at: Cell) -> Text {
  css(`[aria-label^="` + "{at.species}, {at.trait_name}:" + `"]`)
}

fn press(tab: BrowserTab, pointer: Pointer, point: Point) {
  page = tab.bounding_box(css("body"))
  (x, y) = (point.x - page.x, point.y - page.y)
  match pointer {
    :mouse => {
      tab.point_at(css("body"), x, y)
      tab.pointer_down()
      tab.pointer_up()
    }
    :finger => {
      tab.finger_down(css("body"), x, y)
      tab.finger_up()
    }
  }
}

fn sample_draft() -> TestClient {
  lead = signed_in("lead")
  lead.send(Server.draft.load_sample())
  lead
}

test "two clicks or taps in one place move that mark on twice, and no other" {
  set_time_limit(2m)
  pointer = each(Pointer.mouse, :finger)
  play(() => {
    lead = sample_draft()
    (tab, before) = (lead.open_tab("/"), study_seen_by(lead))
    if pointer is :finger {
      tab.resize(390, 800)
      tab.hover(button_for(claw().cell))
    }

    point = middle_of(tab.bounding_box(button_for(claw().cell)))
    press(tab, pointer, point)
    wait(1s)
    expect study_seen_by(lead) == before.with_mark(claw().cell, :present)
    press(tab, pointer, point)
    wait(1s)
    expect study_seen_by(lead) == before.with_mark(claw().cell, :absent)
  })
}

test "the first click on an open study's mark opens its form" {
  set_time_limit(2m)
  play(() => {
    tab = sample_team().ann.open_tab("/")
    tab.resize(1_366, 650)
    press(tab, :mouse, middle_of(tab.bounding_box(button_for(cell("Mei", "Vaned wing feathers")))))
    expect tab.texts(css("dialog h2")) == ["Mei: Vaned wing feathers"]
  })
}
