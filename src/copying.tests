// Copying from the table to a spreadsheet.
import test_tabs { BrowserTab, css }
import server/scenarios
import ./account { signed_in }
import ./main { play }
import ./overview { revision, study_seen_by }
import ./draft

with scenarios, test_tabs

fn copied_rows(tab: BrowserTab) -> List<List<Text>> {
  tab.press("ctrl+c")
  (tab.copied() else "").lines().map(line => line.split('\t').list().map(it => Text(it)))
}

test "the sample is copied with its marks, whole or in part" {
  set_time_limit(2m)
  is_open = each(false, true)
  play(() => {
    lead = signed_in("lead")
    lead.send(Server.draft.load_sample())
    if is_open { lead.send(Server.draft.open_review(revision(lead))) }
    (tab, before) = (lead.open_tab("/"), study_seen_by(lead))
    tab.press_in(css("[role=grid]"), "ctrl+a")
    rows = copied_rows(tab)
    expect rows.size == 12 and tab.is_visible("Copied 120 cells")
    expect rows[0] == ["Vaned wing feathers", "0", "0", "1", "0", "1", "?", "1", "1", "1"]
    expect ["1", "0", "?"].map(code => rows.sum(row => row.count(it => it == code))) == [36, 55, 17]

    for key in ["ctrl+home", "arrowdown", "arrowdown"] { tab.press(key) }
    for _ in 0..6 { tab.press("arrowright") }
    for key in ["shift+arrowright", "shift+arrowright", "shift+arrowdown"] { tab.press(key) }
    expect copied_rows(tab) == [["?", "1", "0"], ["1", "?", "?"]]
    expect study_seen_by(lead) == before
  })
}
