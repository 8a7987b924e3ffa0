// Runs generated steps on both the server and a plain model of NOTES.md. The rules on saved data
// would all hold if every call were refused, so this also expects each fair one to work.
import calls { Seen }
import server/scenarios { TestClient, kill, start, wait }
import ../share/examples { cell, east }
import ../share/matrix { Mark }
import ../share/review { Change, Status, Verdict }
import ../share/study { WrittenTree }
import ./accepting
import ./corrections
import ./helpers/accounts { signed_in }
import ./helpers/proposals { addition, proposing, removal, rewriting, undoing }
import ./helpers/readings { details, study_seen_by }
import ./helpers/teams { Team, small_team }
import ./history
import ./main { play }
import ./outline
import ./people
import ./reviewing

// Only Cy is ever disabled.
type Person = lead | ann | bo | cy

// Four species can be paired in just three ways, which differ in who is beside Mei.
table Shape | beside_mei: Int | pairs: Str {
  north     | 1               | "((Mei, Yi), (Dilong, Zuolong))"
  south     | 2               | "((Mei, Dilong), (Yi, Zuolong))"
  east      | 3               | "((Mei, Zuolong), (Yi, Dilong))"
}

table Name  | text: Str {
  north     | "North"
  south     | "South"
  east      | "East"
  loud_east | "EAST"
}

data Drawn { id: Int, name: Name, shape: Shape }

// There are few of these, so that corrections often meet.
table Spot      | species: Str | row: Int | trait_name: Str | column: Int {
  yi_wings      | "Yi"         | 1        | "Wings"         | 0
  dilong_wings  | "Dilong"     | 2        | "Wings"         | 0
  dilong_crest  | "Dilong"     | 2        | "Crest"         | 1
  zuolong_crest | "Zuolong"    | 3        | "Crest"         | 1
  dilong_claws  | "Dilong"     | 2        | "Claws"         | 2
}

// `tree` is none for a removal, and `id` isn't in the study for an addition.
type Wish = marks(List<(Spot, Mark)>) | tree(id: Int, tree: Drawn?)

// What it would take to undo a correction. `was` has the marks that it replaced.
data Receipt { accepter: Person, hour: Int, was: List<(Spot, Mark)> }

// Once it's closed, `approvers` has only those who counted. An accepted correction has a `receipt`
// until one of its marks changes again.
data Proposed {
  author: Person,
  wish: Wish,
  status: Status = :open,
  approvers: List<Person> = [],
  receipt: Receipt? = none,
}

// `codes` has each trait's marks, and `scores` has a row for each entry in the history.
data Model {
  codes: List<List<u8>> = ["1100", "10?0", "10?0", "000?"],
  trees: List<Drawn> = [
    Drawn { id: -1, name: :north, shape: :north },
    Drawn { id: -2, name: :south, shape: :south },
  ],
  corrections: List<Proposed> = [],
  scores: List<List<Int>> = [[3, 4]],
  has_rex: Bool = false,
  is_cy_disabled: Bool = false,
  hour: Int = 0,
}

// A trait needs a change if it has both states, and a second if it splits two pairs.
fn Model.score(self, shape: Shape) -> Int {
  @codes.sum(marks => {
    (present, absent) = (marks.count(it => it == '1'), marks.count(it => it == '0'))
    splits_pairs = present == 2 and absent == 2 and marks[0] != marks[shape.beside_mei]
    if splits_pairs { 2 } else if present > 0 and absent > 0 { 1 } else { 0 }
  })
}

fn Model.leaders(self) -> List<Drawn> {
  @trees.filter(it => @trees.all(rival => @score(rival.shape) >= @score(it.shape)))
}

fn Model.written(self, name: Name, shape: Shape) -> WrittenTree {
  pairs = if @has_rex { shape.pairs.replace("Yi", "(Yi, Rex)") } else { shape.pairs }
  WrittenTree { name: name.text, pairs }
}

fn Model.mark(self, spot: Spot) -> Mark {
  Mark.all.first_where(it => it.code[0] == @codes[spot.column][spot.row]) else never
}

fn Model.add_to_history(edit self) { @scores.push(@trees.map(it => @score(it.shape))) }

fn Model.is_enabled(self, person: Person) -> Bool { person != :cy or not @is_cy_disabled }

fn Model.counted(self, proposed: Proposed) -> List<Person> {
  proposed.approvers.filter(it => proposed.status != :open or @is_enabled(it))
}

fn Model.close(edit self, at: Int, status: Status) {
  @corrections[at].approvers = @counted(@corrections[at])
  @corrections[at].status = status
}

fn Model.supersede(edit self, is_outdated: fn(Wish) -> Bool) {
  for at, it in copy @corrections {
    if it.status is :open and is_outdated(it.wish) { @close(at, :superseded) }
  }
}

fn clash(wish: Wish, other: Wish) -> Bool {
  match (wish, other) {
    (:marks(ours), :marks(theirs)) => ours.any(one => theirs.any(it => it.0 == one.0))
    (:tree(id, _), :tree(other_id, _)) => id == other_id
    else => false
  }
}

// What follows when the marks or the tree of this wish have changed.
fn Model.follow_up(edit self, wish: Wish) {
  @supersede(other => clash(wish, other))
  for edit it in @corrections {
    if clash(wish, it.wish) { it.receipt = none }
  }

  @add_to_history()
}

fn Model.granting(self, wish: Wish) -> Model {
  var after = self
  match wish {
    :marks(wanted) => for (spot, to) in wanted { after.codes[spot.column][spot.row] = to.code[0] }
    :tree(id, none) => after.trees.retain(it => it.id != id)
    :tree(id, some(tree)) => match @trees.find_where(it => it.id == id) {
      some(at) => after.trees[at] = tree
      none => after.trees.push(tree)
    }
  }

  after
}

// There are too few names to reach ten trees.
fn Model.has_fit_trees(self) -> Bool {
  @trees.size >= 2 and Set.of(@trees.map(it => it.name.text.lower_ascii())).size == @trees.size
}

type Act = review(Verdict) | accept | withdraw | decline | undo

// Returns whether the act is allowed.
fn Model.act(edit self, person: Person, at: Int, act: Act) -> Bool {
  if act is :undo { return @undo(person, at) }
  Proposed { author, wish, status, .. } = copy @corrections[at]
  if status != :open or (person == author) != (act is :withdraw) { return false }
  if not @is_enabled(person) { return false }
  match act {
    :review(verdict) => {
      @corrections[at].approvers.retain(it => it != person)
      if verdict is :approve { @corrections[at].approvers.push(person) }
    }
    :withdraw => @close(at, :withdrawn)
    :decline => if person is :lead { @close(at, :declined) } else { return false }
    :accept => {
      after = @granting(wish)
      needed = if wish is :marks(_) and after.leaders() == @leaders() { 1 } else { 2 }
      if @counted(@corrections[at]).size < needed or not after.has_fit_trees() { return false }
      before = replace(edit self, after)
      @close(at, :accepted)
      @follow_up(wish)
      if wish is :marks(wanted) {
        was = wanted.map(((spot, _)) => (spot, before.mark(spot)))
        @corrections[at].receipt = Receipt { accepter: person, hour: @hour, was }
      }
    }
    :undo => never
  }

  true
}

fn Model.undo(edit self, person: Person, at: Int) -> Bool {
  Receipt { accepter, hour, was } = copy @corrections[at].receipt else return false
  if person != accepter or not @is_enabled(person) or @hour - hour >= 24 { return false }
  after = @granting(:marks(was))
  if after.leaders() != @leaders() { return false }
  self = after
  @corrections[at].status = :undone
  @follow_up(:marks(was))
  true
}

type Run { team: List<TestClient>, cy_id: Text, model: Model = Model {} }

fn Run.expect_call<T: Owned>(self, person: Person, call: calls.ExportCall<T>, is_allowed: Bool) {
  status = @team[Int(person)].post_call(call).status()
  expect if is_allowed { 200 <= status < 300 } else { 400 <= status < 500 }
}

type Position = Int where 0 <= it <= 2

type Idea =
  | correct(Person, Spot, Mark)
  | correct_dilong(Person, [Mark; 3])
  | add(Name, Shape)
  | rewrite(Position, Name, Shape)
  | remove(Position)

fn Run.propose(edit self, idea: Idea) {
  (model, lead) = (copy @model, @team[0])
  (author, wish, call): (Person, Wish, calls.ExportCall<Int>) = match idea {
    :correct(person, spot, to) => {
      (at, from) = (cell(spot.species, spot.trait_name), model.mark(spot))
      call = Server.reviewing.propose(at, Seen.of(from), to, "IVPP V14243", "")
      (person, :marks([(spot, to)]), call)
    }
    :correct_dilong(person, marks) => return @correct_dilong(person, marks)
    :add(name, shape) => {
      id = model.corrections.size
      (:lead, :tree(id, Drawn { id, name, shape }), addition(model.written(name, shape)))
    }
    :rewrite(position, name, shape) => {
      at = position % model.trees.size
      id = model.trees[at].id
      (:lead, :tree(id, Drawn { id, name, shape }), rewriting(lead, at, model.written(name, shape)))
    }
    :remove(position) => {
      at = position % model.trees.size
      (:lead, :tree(model.trees[at].id, none), removal(lead, at))
    }
  }

  after = model.granting(wish)
  if after == model or not after.has_fit_trees() or not model.is_enabled(author) {
    @expect_call(author, call, false)
    return
  }

  @model.corrections.push(Proposed { author, wish })
  expect @team[Int(author)].send(call) == @model.corrections.size
}

// All three marks are sent, whether or not they would change.
fn Run.correct_dilong(edit self, author: Person, marks: [Mark]) {
  spots = [Spot.dilong_wings, :dilong_crest, :dilong_claws]
  entries = List.filled_by(3, i => (spots[i], marks[i]))
  call = proposing(entries.map(((spot, to)) => Change {
    cell: cell(spot.species, spot.trait_name),
    from: @model.mark(spot),
    to,
  }))

  wanted = entries.filter(((spot, to)) => to != @model.mark(spot))
  if wanted.is_empty() or not @model.is_enabled(author) {
    @expect_call(author, call, false)
    return
  }

  @model.corrections.push(Proposed { author, wish: :marks(wanted) })
  expect @team[Int(author)].send(call) == :proposed(@model.corrections.size)
}

// `age` counts back from the newest correction.
fn Run.act(edit self, person: Person, age: Int, act: Act) {
  if @model.corrections.is_empty() { return }
  number = max(@model.corrections.size - age, 1)
  stakes = details(@team[0], number).stakes
    else review.Stakes { leaders_before: [], leaders_after: [], objections: 0 }
  call = match act {
    :review(verdict) => Server.reviewing.give_verdict(number, verdict, "See the slab.")
    :accept => Server.accepting.accept(number, Seen.of(stakes))
    :withdraw => Server.reviewing.withdraw(number)
    :decline => Server.reviewing.decline(number, "That's a cast.")
    :undo => undoing(number)
  }

  is_allowed = @model.act(person, number - 1, act)
  @expect_call(person, call, is_allowed)
}

fn Run.add_rex(edit self) {
  @expect_call(:lead, Server.outline.add_species("Rex", "Yi"), not @model.has_rex)
  if @model.has_rex { return }
  @model.has_rex = true
  for edit marks in @model.codes { marks.push('?') }
  @model.supersede(wish => wish is :tree(_, some(_)))
  @model.add_to_history()
}

fn Run.switch_cy(edit self) {
  @model.is_cy_disabled = not @model.is_cy_disabled
  @team[0].send(Server.people.set_disabled(@cy_id, @model.is_cy_disabled))
  if not @model.is_cy_disabled { @team[Int(Person.cy)] = signed_in("cy") }
}

fn Run.expect_agreement(self) {
  reader = @team[1]
  study = study_seen_by(reader)
  expect study.matrix.cells().map(it => study.matrix.mark(it).code[0])
    == @model.codes.flat_map(it => copy it)
  expect study.candidates.map(it => it.written())
    == @model.trees.map(it => @model.written(it.name, it.shape))
  expect reader.send(Server.corrections.list()).reversed().map(it => (it.status, it.approvals))
    == @model.corrections.map(it => (it.status, @model.counted(it).size))
  expect reader.send(Server.history.list()).map(step => step.standings.map(it => it.score))
    == @model.scores
}

type Age = Int where 0 <= it <= 2

// Single acts seldom add up to an acceptance. So in `hurry` each person approves and tries one, and
// in `back` two people approve and leave it for a later `settle`. In `regret` each person tries a
// few undos, so that a mark can change and change back.
type Step =
  | propose(Idea)
  | act(Person, Age, Act)
  | hurry(Idea)
  | back(Idea)
  | settle(Age)
  | regret([Age; 3])
  | wait_12_hours
  | add_rex
  | switch_cy
  | crash

test "the server agrees with a plain model" (steps: [Step; 24]) with scenarios {
  set_time_limit(5m)
  play(() => {
    Team { lead, ann, bo, cy, cy_id } = small_team()
    var run = Run { team: [lead, ann, bo, cy], cy_id }
    for step in steps {
      match step {
        :propose(idea) => run.propose(idea)
        :act(person, age, act) => run.act(person, age, act)
        :hurry(idea) => {
          run.propose(idea)
          for person in Person.all.reversed() {
            run.act(person, 0, :review(:approve))
            run.act(person, 0, :accept)
          }
        }
        :back(idea) => {
          run.propose(idea)
          for person in [Person.bo, :cy] { run.act(person, 0, :review(:approve)) }
        }
        :settle(age) => for person in Person.all { run.act(person, age, :accept) }
        :regret(ages) => for age in ages {
          for person in Person.all { run.act(person, age, :undo) }
        }
        :wait_12_hours => {
          wait(12h)
          run.model.hour += 12
        }
        :add_rex => run.add_rex()
        :switch_cy => run.switch_cy()
        :crash => {
          kill()
          start([])
        }
      }

      run.expect_agreement()
    }
  })
}
