// Opens the largest study that's allowed on the page. It has the longest names and the deepest
// trees.
import test_tabs { css }
import server/scenarios { TestClient, becomes_true, kill, start }
import ../share/fitch
import ../share/forecast
import ../share/mark_changes { MarkChanges }
import ../share/matrix { Cell, Mark, max_species, max_traits }
import ../share/scoring
import ../share/study { Study, WrittenTree }
import ./draft
import ./helpers/accounts { researcher, signed_in }
import ./helpers/proposals { accept_as, approve, carry, paste_row, rewriting }
import ./helpers/readings { details, revision, study_seen_by }
import ./history
import ./main { play }
import ./trees

with scenarios, test_tabs

fn species_name(number: Int) -> Text { "龙".repeat(38) + number.zero_pad(2) }
fn trait_name(number: Int) -> Text { "羽".repeat(78) + number.zero_pad(2) }

// One species branches off at a time.
fn ladder(step: Int) -> Text {
  var pairs = species_name(0)
  for i in 1..max_species { pairs = "({pairs}, {species_name(i * step % max_species)})" }
  pairs
}

// The leader, with two species swapped that have the same marks. So it ties until one of those
// changes.
fn close_rival(study: Study) -> WrittenTree {
  at = scoring.standings(study).find_where(it => it.is_leading) else never
  leader = study.candidates[at]
  (one, other) = (leader.tree.species()[3], leader.tree.species()[4])
  pairs = leader.written().pairs.replace(one, "*").replace(other, one).replace("*", other)
  WrittenTree { name: "Rival", pairs }
}

fn open_largest_study() -> TestClient {
  var sheet = "Species\t" + List.filled_by(max_traits, trait_name).join("\t")
  for s in 0..max_species {
    sheet.add("\n{species_name(s)}")
    for t in 0..max_traits {
      sheet.add("\t{Mark.all[(s * s * 7 + t * t + s * t * 3) % 11 % 3].code}")
    }
  }

  lead = signed_in("lead")
  lead.send(Server.draft.paste_table(revision(lead), sheet))
  for step in [1, 3, 7, 9, 11, 13, 17, 19, 21] {
    lead.send(Server.trees.add(WrittenTree { name: "Tree {step}", pairs: ladder(step) }))
  }

  lead.send(Server.trees.add(close_rival(study_seen_by(lead))))
  lead.send(Server.draft.open_review(revision(lead)))
  lead
}

fn scores_shown(study: Study) -> List<Text> {
  scoring.standings(study).map(it => it.score.with_noun("change", "changes"))
}

test "the largest table is scored, shaded and corrected on the page" {
  set_time_limit(5m)
  play(() => {
    (lead, ann, bo) = (open_largest_study(), researcher("ann"), researcher("bo"))
    study = study_seen_by(ann)
    tab = ann.open_tab("/")
    unknown = study.matrix.cells().count(it => study.matrix.mark(it) == :unknown)
    expect tab.has_text(css("hgroup"), "50 species, 100 traits, {unknown} unknown")
    expect tab.texts(css(".standings dd:first-of-type")) == scores_shown(study)

    standings = scoring.standings(study)
    decisive =
      study.matrix.cells().last_where(it => forecast.is_decisive(study, standings, it)) else never
    tab.click("Shade marks that could change the lead")
    tab.type("Find a trait", decisive.trait_name)
    in_its_row = study.matrix.species.count(species => forecast.is_decisive(study, standings, Cell {
      ..decisive,
      species,
    }))

    expect tab.count(css("td button")) == max_species and tab.count(css(".decisive")) == in_its_row

    from = study.matrix.mark(decisive)
    to = Mark.all.first_where(
      it => scoring.marks_effect(study, MarkChanges.setting(study.matrix, decisive, it))
        .changes_lead()
    ) else never
    tab.click("{decisive.species}, {decisive.trait_name}: {from.name}")
    tab.click("Mark {to.name}")
    expect tab.count(css(".shift")) == 10 and tab.is_visible("Two reviewers.")
    tab.type("Specimen", "IVPP V14243")
    tab.click("Propose")

    for reviewer in [lead, bo] { approve(reviewer, 1) }
    tab.visit("/corrections")
    expect tab.texts(css("td .badge")) == ["Ready to accept", "Changes the lead"]
    accept_as(bo, 1)
    tab.visit("/")
    expect tab.texts(css(".standings dd:first-of-type"))
      == scores_shown(study.with_mark(decisive, to))
    tab.visit("/history")
    expect tab.is_visible("The lead changed")
  })
}

test "the largest study's trees are drawn, and a trait is traced on them" {
  set_time_limit(5m)
  play(() => {
    lead = open_largest_study()
    study = study_seen_by(lead)
    tab = lead.open_tab("/trees")
    expect tab.texts(css(".score")) == scores_shown(study)
    expect tab.count(css(".cladogram li")) == 10 * max_species

    tab.type("Trace a trait", trait_name(99))
    column = study.matrix.column(trait_name(99))
    expect tab.count(css(".change"))
      == study.candidates.sum(it => fitch.fewest_changes(it.tree, column))
  })
}

test "a proposal to rewrite one of the largest trees is drawn, scored and accepted" {
  set_time_limit(5m)
  play(() => {
    (lead, ann, bo) = (open_largest_study(), researcher("ann"), researcher("bo"))
    before = scores_shown(study_seen_by(ann))
    number = lead.send(rewriting(lead, 0, WrittenTree { name: "Tree 23", pairs: ladder(23) }))
    tab = ann.open_tab("/corrections/{number}")
    expect tab.count(css(".cladogram li")) == 2 * max_species
    forecast_shown = tab.texts(css(".tree-sides .shift"))

    carry(number, [ann, bo])
    after = scores_shown(study_seen_by(ann))
    expect after != before and forecast_shown == before + after
    tab.visit("/history")
    expect tab.texts(css(".pairs")) == [ladder(1), ladder(23)]
  })
}

// A row for the largest study that changes every mark. No paste can make one unknown.
fn opposite_row(study: Study, species: Str) -> (Text, Study) {
  var after = study, row = "Species\t{study.matrix.traits.join("\t")}\n{species}"
  for name in study.matrix.traits {
    at = Cell { species, trait_name: name }
    to: Mark = if study.matrix.mark(at) is :present { :absent } else { :present }
    after.matrix.set(at, to)
    row.add("\t{to.code}")
  }

  (row, after)
}

test "all 100 of a species' marks are pasted, reviewed and accepted as one, and outlast a restart" {
  set_time_limit(5m)
  play(() => {
    (lead, ann, bo) = (open_largest_study(), researcher("ann"), researcher("bo"))
    study = study_seen_by(ann)
    species = study.candidates[9].tree.species()[3]
    (row, corrected) = opposite_row(study, species)
    (before, after) = (scoring.standings(study), scoring.standings(corrected))
    shifts = List.filled_by(10, i => {
      (was, now) = (before[i].score, after[i].score)
      if was == now { "stays {now}" } else { "{was} → {now}" }
    })

    tab = ann.open_tab("/corrections/new?species={species}")
    expect tab.count(css("input[type=radio]:checked")) == max_traits
    paste_row(tab, row)
    expect tab.is_visible("100 marks would change") and tab.is_visible("Two reviewers.")
    expect tab.texts(css(".shift")) == shifts
    tab.type("Specimen", "IVPP V14243")
    tab.click("Propose")
    expect tab.count(css(".marks-table a")) == max_traits
    expect tab.count(css(".move")) == 10 * max_traits

    tab.visit("/corrections")
    for (typed, rows) in [("Rex", 0), (trait_name(99), 1)] {
      tab.type(css("input[type=search]"), typed)
      expect becomes_true(5s, () => tab.count(css(".row-link")) == rows)
    }

    approve(bo, 1)
    expect accept_as(bo, 1) fails e and e.message.contains("two reviewers")
    approve(lead, 1)
    accept_as(bo, 1)
    kill()
    start([])
    expect study_seen_by(ann) == corrected
    expect details(ann, 1).summary.topic is :marks(changes, _)
      and changes.by_trait.size == max_traits
    expect ann.send(Server.history.list()).size == 2

    history = ann.open_tab("/history")
    history.click("Show the marks")
    expect history.count(css(".corrected li")) == max_traits
  })
}
