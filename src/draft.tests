import test_tabs { css }
import server/scenarios
import ../share/examples { cell, small_sheet }
import ./helpers/accounts { invited, researcher, signed_in }
import ./helpers/readings { revision, study_seen_by }
import ./helpers/teams { sample_draft }
import ./main { play }

test "a lead enters a table and changes a mark, which a researcher can't" with scenarios {
  play(() => {
    (lead, ann) = (signed_in("lead"), researcher("ann"))
    pasting = Server.draft.paste_table(revision(lead), small_sheet)
    marking = Server.draft.set_mark(cell("Yi", "Beak"), Seen.of(Mark.absent), :present)
    expect ann.send(pasting) fails e and e.message == "Only the team's lead can do that."
    lead.send(pasting)
    expect ann.send(marking) fails e and e.kind is :forbidden
    lead.send(marking)
    expect study_seen_by(ann).matrix.mark(cell("Yi", "Beak")) == :present
    expect lead.send(Server.draft.load_sample()) fails e and e.message.contains("table is empty")
    expect lead.send(Server.draft.open_review(revision(lead))) fails e
      and e.message.contains("two trees")
  })
}

test "a table without headings is refused, and doesn't lose its first species" with scenarios {
  play(() => {
    lead = signed_in("lead")
    for rows in ["Mei,1,0\nYi,0,1\nDilong,1,1", "Mei,1,0,1,?\nYi,0,1,1,1\nDilong,1,1,0,0"] {
      expect lead.send(Server.draft.paste_table(revision(lead), rows)) fails e
        and e.message == "The first row must name the traits, but it has only marks or blanks."
    }

    lead.send(Server.draft.paste_table(revision(lead), "Species,1,2\nMei,1,0\nYi,0,1"))
    matrix = study_seen_by(lead).matrix
    expect matrix.species == ["Mei", "Yi"] and matrix.traits == ["1", "2"]
  })
}

test "a lead whose screen is behind can't overwrite or open another's work" with scenarios {
  play(() => {
    (lead, (other, _)) = (signed_in("lead"), invited("bo", :lead))
    behind = revision(other)
    lead.send(Server.draft.load_sample())
    marking = Server.draft.set_mark(cell("Mei", "Short tail"), Seen.of(Mark.unknown), :present)
    for call in [
      Server.draft.paste_table(behind, small_sheet),
      Server.draft.open_review(behind),
      marking,
    ] {
      expect other.send(call) fails e and e.code == "changed_elsewhere"
    }
  })
}

test "a pasted table has to have the species that the trees have" with scenarios {
  play(() => {
    lead = sample_draft()
    expect lead.send(Server.draft.paste_table(revision(lead), small_sheet)) fails e
      and e.message.contains("Remove the trees first")
  })
}

test "a paste may keep an older name that reorders its letters, but not add one" {
  check_names(["Crest", "\u{202e}kaeB"], ["\u{202e}kaeB"])
  expect check_names(["Crest", "\u{202e}kaeB"], ["Crest"]) fails e
    and e.message == "“kaeB” has a hidden mark that reorders its letters. Type it afresh."
}

test "once review is open, not even a lead can edit the marks" with scenarios {
  play(() => {
    lead = sample_draft()
    lead.send(Server.draft.open_review(revision(lead)))
    marking = Server.draft.set_mark(cell("Mei", "Short tail"), Seen.of(Mark.absent), :present)
    for call in [
      marking,
      Server.draft.paste_table(revision(lead), small_sheet),
      Server.draft.load_sample(),
    ] {
      expect lead.send(call) fails e and e.message.contains("open for review")
    }
  })
}

// ## Through the page

test "a pasted table is shown, and a click moves a mark on" with scenarios, test_tabs {
  set_time_limit(2m)
  play(() => {
    tab = signed_in("lead").open_tab("/")
    tab.click("Paste a table")
    tab.type("Cells from a spreadsheet, or CSV", small_sheet.replace("Yi,1", "Yi,x"))
    tab.click("Save the table")
    expect tab.is_visible("Yi has “x” for Wings. Use 1, 0 or ?.")
    tab.type("Cells from a spreadsheet, or CSV", small_sheet)
    tab.click("Save the table")
    expect tab.is_visible("4 species, 4 traits, 3 unknown")
    expect tab.texts(css("thead th")) == ["Trait", "Mei", "Yi", "Dilong", "Zuolong"]
    expect tab.count(css("td .mark-present")) == 4 and tab.count(css("td .mark-absent")) == 9

    tab.click("Dilong, Crest: unknown")
    tab.click("Dilong, Crest: present")
    expect tab.is_visible("Dilong, Crest: absent")
      and tab.is_visible("4 species, 4 traits, 2 unknown")
  })
}

test "a lead loads the sample and opens it, and a researcher sees that happen"
    with scenarios, test_tabs {
  set_time_limit(2m)
  play(() => {
    (lead, ann) = (signed_in("lead").open_tab("/"), researcher("ann").open_tab("/"))
    expect not ann.is_visible("Load the sample")
    lead.click("Load the sample")
    expect scenarios.becomes_true(15s, () => ann.has_text(css("main"), "This is a draft."))
    expect not ann.is_visible("Open for review")
    expect ann.texts(css(".standings dd"))
      == ["20 changes", "Leads", "22 changes", "2 behind", "21 changes", "1 behind"]

    lead.click("Open for review")
    lead.click("Open it")
    expect scenarios.becomes_true(15s, () => not ann.has_text(css("main"), "This is a draft."))
  })
}

test "a lead can throw a draft away, but not an open study" with scenarios, test_tabs {
  set_time_limit(2m)
  play(() => {
    lead = signed_in("lead")
    tab = lead.open_tab("/")
    for button in ["Load the sample", "Start over", "Delete them", "Load the sample"] {
      tab.click(button)
    }

    lead.send(Server.draft.open_review(revision(lead)))
    expect lead.send(Server.draft.start_over(revision(lead))) fails e and e.kind is :forbidden
  })
}
