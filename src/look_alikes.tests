// Text that people type is judged by what a reader would see of it. These tests draw characters
// from Unicode's own lists, and try them wherever such text comes in.
import calls { Edit, Seen }
import test_tabs
import unicode
import server/scenarios { TestClient }
import ../share/examples { beak, east }
import ../share/matrix { Mark }
import ../share/newick
import ../share/sheet
import ../share/study { WrittenTree }
import ./account
import ./draft
import ./helpers/accounts { researcher }
import ./helpers/proposals { addition, paste_row, proposed, renaming }
import ./helpers/readings { revision, study_seen_by }
import ./helpers/sample_changes { mei_first }
import ./helpers/teams { Team, enter_small_study, sample_draft, small_team }
import ./main { play }
import ./outline
import ./people
import ./reviewing
import ./trees

// Picks one of a property's ranges, and then a character in it.
data Pick { range: u8, offset: u16 }

fn Pick.among(self, property: Str) -> Text {
  ends = unicode.property_ranges(property) else never
  at = Int(@range) % (ends.size / 2) * 2
  "{Char.of(u32(ends[at] + Int(@offset) % (ends[at + 1] - ends[at] + 1))) else never}"
}

fn Pick.space(self) -> Text { @among("Space_Separator") }
fn Pick.unseen(self) -> Text { @among("Default_Ignorable_Code_Point") }

// Another way to write a name of two words, which reads the same.
data Disguise { spaces: (Pick, Pick?), unseen: Pick?, is_at_end: Bool }

fn Disguise.of(self, first: Str, second: Str) -> Text {
  gap = @spaces.0.space() + (@spaces.1?.space() else "")
  unseen = @unseen?.unseen() else ""
  if @is_at_end { "{first}{gap}{second}{unseen}" } else { "{first}{unseen}{gap}{second}" }
}

fn takes<T: Owned>(person: TestClient, call: calls.ExportCall<T>) -> Bool {
  status = person.post_call(call).status()
  expect status < 500
  status < 300
}

// Tries the name for a person, a trait, a species and a tree, and counts how many took it.
fn uses_of(lead: TestClient, name: Str, mailbox: Str) -> Int {
  calls_with_name = [
    Server.people.invite(name, "{mailbox}@example.com", :researcher),
    Server.outline.add_trait(name),
    Server.outline.add_species(name, "Yi"),
  ]

  count = calls_with_name.count(call => takes(lead, call))
  study = study_seen_by(lead)
  tree = WrittenTree { name, pairs: study.candidates[0].written().pairs }
  is_taken = if study.is_open {
    takes(lead, addition(tree))
  } else {
    takes(lead, Server.trees.add(tree))
  }

  count + (if is_taken { 1 } else { 0 })
}

test "a name that reads like another is taken, and one that reads differently is free" (
  disguises: [Disguise; 4],
) with scenarios {
  set_time_limit(2m)
  play(() => {
    (lead, bo) = (enter_small_study(), researcher("bo"))
    expect uses_of(lead, "Ann Li", "ann") == 4
    for disguise in disguises {
      name = disguise.of("Ann", "Li")
      expect uses_of(lead, name, "amy") == 0
      expect bo.send(Server.account.rename(Edit.of("bo", name))) fails e and e.kind is :invalid

      // A tree may spell a species either way.
      tree = study_seen_by(lead).candidates[0]
      respelled = WrittenTree {
        name: tree.name,
        pairs: tree.written().pairs.replace("Ann Li", name),
      }

      expect lead.send(Server.trees.update(tree.id, Edit.of(tree.written(), respelled)))
        == tree.written()

      renamed = Edit.of(tree.written(), WrittenTree { ..tree.written(), name })
      expect lead.send(Server.trees.update(tree.id, renamed)) fails e and e.field == "name"

      for table in [",Ann Li,{name}\nMei,1,1\nYi,0,0", ",Wings\nAnn Li,1\n{name},0"] {
        expect lead.send(Server.draft.paste_table(revision(lead), table)) fails e
          and e.message.ends_with("is in the table twice.")
      }
    }

    // An upper and a lower molar differ only in where the digit sits.
    others: List<Text> = ["AnnLi", "Ann Lì", "M¹ cusp", "M₁ cusp", "李娜"]
    for i, name in others { expect uses_of(lead, name, "other{i}") == 4 }
  })
}

test "nobody spells a colleague's name backward and has it turned round" with scenarios {
  play(() => {
    (_, bo) = (researcher("ann"), researcher("bo"))
    expect bo.send(Server.account.rename(Edit.of("bo", "\u{202e}nna"))) fails e
      and e.kind is :invalid
  })
}

// ## Apostrophes, and marks that reorder letters

fn meckels_draft() -> TestClient {
  lead = sample_draft()
  lead.send(Server.outline.add_trait("Meckel's groove"))
  lead.send(Server.trees.add(WrittenTree { ..mei_first, name: "Xu's tree" }))
  lead
}

test "a trait or a tree can't differ from another only in its apostrophe, or by being turned round"
    with scenarios {
  play(() => {
    lead = meckels_draft()
    twins =
      ["Xu’s tree", "Xu‘s tree", "\u{202e}eert s'uX"].map(name => WrittenTree { ..mei_first, name })
    expect lead.send(Server.outline.add_trait("Meckel’s groove")) fails e and e.field == "name"
    for twin in twins {
      expect lead.send(Server.trees.add(twin)) fails e and e.field == "name"
    }

    both = ",Meckel's groove,Meckel’s groove\nMei,1,1\nYi,0,0"
    expect lead.send(Server.draft.paste_table(revision(lead), both)) fails e
      and e.message == "“Meckel’s groove” is in the table twice."

    lead.send(Server.draft.open_review(revision(lead)))
    expect lead.send(Server.outline.add_trait("Meckel’s groove")) fails e and e.field == "name"
    for twin in twins {
      expect lead.send(addition(twin)) fails e and e.field == "name"
    }
  })
}

test "a name that reorders its letters and is also taken gets each form's own refusal"
    with scenarios {
  play(() => {
    (lead, turn) = (sample_draft(), "\u{202e}")
    before = study_seen_by(lead)
    hidden_mark = "has a hidden mark that reorders its letters. Type it afresh."
    tree_named = ["Anchiornis as a troodontid", "Mei first"].map(
      name => Server.trees.add(WrittenTree { ..mei_first, name: turn + name })
    )
    pasting = ["Crest", "Beak"].map(
      name => Server.draft.paste_table(revision(lead), ",Crest,{turn}{name}\nMei,1,1\nYi,0,0")
    )
    for (call, refusal) in [
      (Server.outline.add_trait("{turn}Short tail"), "That name {hidden_mark}"),
      (Server.outline.add_species("{turn}Mei", "Anchiornis"), "That name {hidden_mark}"),
      (tree_named[0], "Another tree already has that name."),
      (tree_named[1], "That name {hidden_mark}"),
      (pasting[0], "“{turn}Crest” is in the table twice."),
      (pasting[1], "“Beak” {hidden_mark}"),
    ] {
      expect lead.send(call) fails e and e.message == refusal
    }

    expect study_seen_by(lead) == before
  })
}

test "a pasted row finds a trait whose apostrophe is of another kind" with scenarios, test_tabs {
  set_time_limit(2m)
  play(() => {
    lead = meckels_draft()
    lead.send(Server.draft.open_review(revision(lead)))
    tab = lead.open_tab("/corrections/new?species=Mei")
    paste_row(tab, "Species,Meckel’s groove\nMei,1")
    expect tab.is_checked("Meckel's groove: present")
  })
}

// Characters to put into a name. Each is picked from a list, and goes at any place.
data Insertions { first: (u8, u8), second: (u8, u8)? }

fn Insertions.into(self, name: Str, choices: [Str]) -> Text {
  var parts = name.chars.list().map(c => "{c}")
  for (choice, place) in [some(@first), @second].filter_map(it => it) {
    parts.insert(Int(place) % (parts.size + 1), choices[Int(choice) % choices.size])
  }

  parts.join("")
}

// Tries the name in every way that a species, a trait or a tree can be given one, and counts how
// many took it. A pasted table has `other` beside it.
fn study_uses_of(lead: TestClient, name: Str, other: Str) -> Int {
  study = study_seen_by(lead)
  (id, was) = (study.candidates[0].id, study.candidates[0].written())
  written = WrittenTree { ..was, name }
  var outcomes: List<Bool> = if study.is_open {
    [takes(lead, addition(written)), takes(lead, renaming(lead, 0, name))]
  } else {
    [
      takes(lead, Server.trees.update(id, Edit.of(was, written))),
      takes(lead, Server.trees.add(written)),
    ]
  }

  outcomes.push(takes(lead, Server.outline.add_trait(name)))
  outcomes.push(takes(lead, Server.outline.add_species(name, "Yi")))
  if not study.is_open {
    lead.send(Server.draft.start_over(revision(lead)))
    for table in [",{other},{name}\nMei,1,1\nYi,0,0", ",Wings\n{other},1\n{name},0"] {
      outcomes.push(takes(lead, Server.draft.paste_table(revision(lead), table)))
    }
  }

  outcomes.count(it => it)
}

const apostrophes: [Str] = ["'", "\u{2018}", "\u{2019}", "\u{2bc}"]

test "no apostrophe of any kind, anywhere, makes a name a new one" (
  theirs: Insertions?,
  ours: Insertions,
  is_open: Bool,
) with scenarios {
  play(() => {
    (lead, taken) = (enter_small_study(), theirs?.into("Xu Li", apostrophes) else "Xu Li")
    expect uses_of(lead, taken, "xu") == 4
    name = ours.into("Xu Li", apostrophes)
    species = study_seen_by(lead).matrix.species
    expect newick.read("(((Mei, Yi), {name}), (Dilong, Zuolong))", species).species().has(taken)
    expect sheet.read_row(",{name}\n{name},1", study_seen_by(lead).matrix, taken).get(taken)
      == :present
    if is_open { lead.send(Server.draft.open_review(revision(lead))) }
    expect study_uses_of(lead, name, taken) == 0
  })
}

// These are Unicode's embeddings, overrides and isolates, and the two marks that end them.
const reordering_marks: [Str] = [
  "\u{202a}",
  "\u{202b}",
  "\u{202c}",
  "\u{202d}",
  "\u{202e}",
  "\u{2066}",
  "\u{2067}",
  "\u{2068}",
  "\u{2069}",
]

test "no new name has a mark that reorders its letters, anywhere" (marks: Insertions, is_open: Bool)
    with scenarios {
  play(() => {
    lead = enter_small_study()
    if is_open { lead.send(Server.draft.open_review(revision(lead))) }
    expect study_uses_of(lead, marks.into("Xu Li", reordering_marks), "Rex") == 0
  })
}

test "a name that's written from right to left, or has an apostrophe, is free" with scenarios {
  (name, is_open) = (each("ריש", "Xu’s"), each(false, true))
  play(() => {
    lead = enter_small_study()
    if is_open { lead.send(Server.draft.open_review(revision(lead))) }

    // In a draft, the tree that's renamed leaves the name taken for the one that's added.
    expect study_uses_of(lead, name, "Rex") == (if is_open { 4 } else { 5 })
  })
}

// ## Text that can't be seen

test "where words are needed, some have to be seen" (picks: [Pick; 4]) with scenarios {
  set_time_limit(2m)
  play(() => {
    Team { lead, ann, bo, .. } = small_team()
    number = proposed(ann, [beak()])
    for pick in picks {
      // Types refuse blank text before it's sent, and they don't count this direction mark as
      // blank.
      nothing = "\u{200e}{pick.space()}{pick.unseen()}"
      expect uses_of(lead, nothing, "amy") == 0
      expect bo.send(Server.account.rename(Edit.of("bo", nothing))) fails e and e.kind is :invalid
      for call in [
        Server.reviewing.comment(number, nothing),
        Server.reviewing.give_verdict(number, :object, nothing),
        Server.reviewing.decline(number, nothing),
      ] {
        expect lead.send(call) fails e and e.field == "note"
      }

      expect lead.send(Server.trees.propose_addition(east, nothing)) fails e and e.field == "reason"
      expect lead.send(renaming(lead, 0, nothing)) fails e and e.field == "name"
      why = if reordering_marks.has(pick.unseen()) {
        "reorders its letters"
      } else {
        "change nothing"
      }

      expect lead.send(renaming(lead, 0, "North{nothing}")) fails e and e.message.contains(why)

      (at, seen) = (beak().cell, Seen.of(Mark.unknown))
      expect bo.send(Server.reviewing.propose(at, seen, :present, nothing, "")) fails e
        and e.field == "specimen"
      _ = bo.send(Server.reviewing.propose(at, seen, :present, "{nothing}V1", ""))
    }
  })
}

test "a pasted table's names have to be seen too" (pick: Pick) {
  nothing = pick.unseen()
  expect sheet.read(each(",{nothing}\nMei,1\nYi,0", ",Wings\nMei,1\n{nothing},0")) fails _
}
