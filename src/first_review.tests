// The example in README.md, step by step, so that it keeps running as it's shown there.
import test_tabs { css }
import server/scenarios
import ./helpers/accounts { researcher, signed_in }
import ./helpers/proposals { accept_as, needs_two_for_lead }
import ./main { play }

const sheet = """
  Species,Vaned feathers,Short tail,Serrated teeth
  Dilong,0,0,1
  Caudipteryx,1,1,0
  Mei,?,0,0
  Confuciusornis,1,1,?
  """

test "a first review runs from a pasted table to a shared lead" with scenarios, test_tabs {
  set_time_limit(2m)
  play(() => {
    lead = signed_in("lead").open_tab("/")
    lead.click("Paste a table")
    lead.type("Cells from a spreadsheet, or CSV", sheet)
    lead.click("Save the table")
    lead.click("Trees")
    for (name, pairs) in [
      ("Caudipteryx with birds", "((Dilong, Mei), (Caudipteryx, Confuciusornis))"),
      ("Mei with birds", "((Dilong, Caudipteryx), (Mei, Confuciusornis))"),
    ] {
      lead.click("Add a tree")
      lead.type("Name", name)
      lead.type("Nested pairs", pairs)
      lead.click("Save the tree")
    }

    expect lead.texts(css("tbody td")).join(" ")
      == "Short tail 1 2 1 Vaned feathers 1 1 0 Serrated teeth 1 1 0"
    for button in ["Table", "Open for review", "Open it"] { lead.click(button) }
    expect lead.texts(css(".standings dd")) == ["3 changes", "Leads", "4 changes", "1 behind"]

    ann = researcher("ann").open_tab("/")
    ann.click("Confuciusornis, Short tail: present")
    ann.click("Mark unknown")
    expect ann.texts(css(".shift")) == ["stays 3", "4 → 3"] and ann.is_visible("Two reviewers.")
    ann.type("Specimen", "IVPP V11308")
    ann.click("Propose")

    bo = researcher("bo").open_tab("/corrections")
    bo.click("Confuciusornis: Short tail")
    bo.click("Approve")
    expect bo.is_visible("1 of 2 approvals") and not bo.is_visible("Accept into the table")
    expect accept_as(signed_in("bo"), 1) fails e and e.message == needs_two_for_lead

    lead.visit("/corrections/1")
    lead.click("Approve")
    bo.reload()
    bo.click("Accept into the table")
    bo.click("Table")
    expect bo.texts(css(".standings dd"))
      == ["3 changes", "Tied for the lead", "3 changes", "Tied for the lead"]
  })
}
