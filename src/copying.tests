// Copying from the table to a spreadsheet.
import random
import test_tabs { BrowserTab, css }
import server/scenarios
import ../share/matrix { max_species, max_traits }
import ./draft
import ./helpers/accounts { signed_in }
import ./helpers/readings { revision, study_seen_by }
import ./helpers/teams { sample_draft }
import ./main { play }

with scenarios, test_tabs

fn copied_rows(tab: BrowserTab) -> List<List<Text>> {
  tab.press("ctrl+c")
  (tab.copied() else "").lines().map(line => line.split('\t').list().map(it => Text(it)))
}

test "the sample is copied with its marks, whole or in part" {
  set_time_limit(2m)
  is_open = each(false, true)
  play(() => {
    lead = sample_draft()
    if is_open { lead.send(Server.draft.open_review(revision(lead))) }
    (tab, before) = (lead.open_tab("/"), study_seen_by(lead))
    tab.press_in(css("[role=grid]"), "ctrl+a")
    rows = copied_rows(tab)
    expect rows.size == 12 and tab.is_visible("Copied 120 cells")
    expect rows[0] == ["Vaned wing feathers", "0", "0", "1", "0", "1", "?", "1", "1", "1"]
    expect ["1", "0", "?"].map(code => rows.sum(row => row.count(it => it == code))) == [36, 55, 17]

    for key in ["ctrl+home", "arrowdown", "arrowdown"] { tab.press(key) }
    for _ in 0..6 { tab.press("arrowright") }
    for key in ["shift+arrowright", "shift+arrowright", "shift+arrowdown"] { tab.press(key) }
    expect copied_rows(tab) == [["?", "1", "0"], ["1", "?", "?"]]
    expect study_seen_by(lead) == before
  })
}

test "dragging over a draft's marks selects them to copy, and changes none" {
  set_time_limit(2m)
  play(() => {
    lead = sample_draft()
    (tab, before) = (lead.open_tab("/"), revision(lead).value)
    tab.drag("Mei, Vaned wing feathers: unknown", "Jeholornis, Long feathers on the foot: absent")
    expect copied_rows(tab) == [["?", "1", "1"], ["?", "0", "1"], ["?", "1", "0"]]
    expect revision(lead).value == before
  })
}

// Moves the cursor by `count` cells, which is negative for the first of the two keys.
fn move_by(tab: BrowserTab, count: Int, back: Str, forward: Str) {
  for _ in 0..count.abs() {
    tab.press(if count < 0 { back } else { forward })
  }
}

// Most of the largest table's rows aren't drawn. A search for a digit mustn't find the marks.
test "any block is copied as it was entered, in the order that's shown" {
  set_time_limit(5m)
  (species, traits) = each((2, 1), (12, 25), (max_species, max_traits))
  play(() => {
    var rng = random.new(u64(species)), entered = List<List<Text>>()
    for t in 0..traits {
      codes = List.filled_by(species, _ => Text(["1", "0", "?"][rng.below(3)]))
      entered.push(["Trait {t.zero_pad(2)}"] + codes)
    }

    sheet = List.filled_by(species + 1, s => "Rex {s}\t{entered.map(it => copy it[s]).join("\t")}")
    lead = signed_in("lead")
    lead.send(Server.draft.paste_table(revision(lead), sheet.join("\n")))
    (tab, before) = (lead.open_tab("/"), revision(lead).value)
    for (search, is_reversed) in [("", false), ("", true), ("0", true)] {
      tab.reload()
      tab.type("Find a trait", search)
      if is_reversed {
        for _ in 0..2 { tab.click(css("th button")) }
      }

      var shown = entered.filter(row => row[0].contains(search))
      if is_reversed { shown.reverse() }
      tab.press_in(css("[role=grid]"), "ctrl+a")
      expect copied_rows(tab) == shown

      (rows, columns) = (min(shown.size, 6), min(species + 1, 6))
      for _ in 0..3 {
        (y, x, to_y, to_x) =
          (rng.below(rows), rng.below(columns), rng.below(rows), rng.below(columns))
        tab.press("ctrl+home")
        move_by(tab, y, "arrowup", "arrowdown")
        move_by(tab, x, "arrowleft", "arrowright")
        move_by(tab, to_y - y, "shift+arrowup", "shift+arrowdown")
        move_by(tab, to_x - x, "shift+arrowleft", "shift+arrowright")
        block = shown[min(y, to_y)..=max(y, to_y)]
        expect copied_rows(tab) == block.map(row => row[min(x, to_x)..=max(x, to_x)].list())
      }
    }

    expect revision(lead).value == before
  })
}

test "each shortcut copies marks, and a trait's name can't run as a formula" {
  set_time_limit(2m)
  play(() => {
    lead = signed_in("lead")
    lead.send(Server.draft.paste_table(revision(lead), ",=1+1,Beak\nMei,1,?\nYi,?,0"))
    tab = lead.open_tab("/")
    tab.press_in(css("[role=grid]"), "ctrl+a")
    for shortcut in ["ctrl+c", "meta+c", "ctrl+shift+c"] {
      tab.set_clipboard("")
      tab.press(shortcut)
      expect tab.copied() == "\"'=1+1\"\t1\t?\r\nBeak\t?\t0\r\n"
    }
  })
}

test "a mark that has just changed is copied as it is now" {
  set_time_limit(2m)
  play(() => {
    lead = sample_draft()
    tab = lead.open_tab("/")
    tab.click("Mei, Vaned wing feathers: unknown")
    expect copied_rows(tab) == [["1"]] and tab.is_visible("Copied 1 cell")
  })
}
