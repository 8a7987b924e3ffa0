// Runs generated steps on both the server and a plain model of NOTES.md. The rules on saved data
// would all hold if every call were refused, so this also expects each fair one to work.
import calls { Seen }
import server/scenarios { TestClient, kill, start }
import ../share/matrix { Mark }
import ../share/review { Status, Verdict }
import ../share/study { WrittenTree, cell }
import ./accepting { details, small_team }
import ./main { play }
import ./overview { study_seen_by }
import ./reviewing
import ./trees
import ./corrections
import ./history

type Person = lead | ann | bo

// Four species can be paired in just three ways, which differ in who is beside Mei.
table Shape | title: Str | beside_mei: Int | pairs: Str {
  north     | "North"    | 1               | "((Mei, Yi), (Dilong, Zuolong))"
  south     | "South"    | 2               | "((Mei, Dilong), (Yi, Zuolong))"
  east      | "East"     | 3               | "((Mei, Zuolong), (Yi, Dilong))"
}

// There are few of these, so that corrections often meet.
table Spot      | species: Str | row: Int | trait_name: Str | column: Int {
  yi_wings      | "Yi"         | 1        | "Wings"         | 0
  dilong_crest  | "Dilong"     | 2        | "Crest"         | 1
  zuolong_crest | "Zuolong"    | 3        | "Crest"         | 1
  dilong_claws  | "Dilong"     | 2        | "Claws"         | 2
}

data Proposed { author: Person, spot: Spot, to: Mark, status: Status, approvers: List<Person> }

// `codes` has each trait's marks, and `scores` has a row for each entry in the history.
data Model {
  codes: List<List<u8>> = ["1100", "10?0", "10?0", "000?"],
  shapes: List<Shape> = [:north, :south],
  corrections: List<Proposed> = [],
  scores: List<List<Int>> = [[3, 4]],
}

// A trait needs a change if it has both states, and a second if it splits two pairs.
fn Model.score(self, shape: Shape) -> Int {
  @codes.sum(marks => {
    (present, absent) = (marks.count(it => it == '1'), marks.count(it => it == '0'))
    splits_pairs = present == 2 and absent == 2 and marks[0] != marks[shape.beside_mei]
    if splits_pairs { 2 } else if present > 0 and absent > 0 { 1 } else { 0 }
  })
}

fn Model.leaders(self) -> List<Shape> {
  @shapes.filter(shape => @shapes.all(rival => @score(rival) >= @score(shape)))
}

fn Model.mark(self, spot: Spot) -> Mark {
  Mark.all.first_where(it => it.code[0] == @codes[spot.column][spot.row]) else never
}

fn Model.add_to_history(edit self) { @scores.push(@shapes.map(shape => @score(shape))) }

type Act = review(Verdict) | accept | withdraw | decline

// Returns whether the act is allowed.
fn Model.act(edit self, person: Person, at: Int, act: Act) -> Bool {
  Proposed { author, spot, to, status, approvers } = copy @corrections[at]
  if status != :open or (person == author) != (act is :withdraw) { return false }
  match act {
    :review(verdict) => {
      @corrections[at].approvers.retain(it => it != person)
      if verdict is :approve { @corrections[at].approvers.push(person) }
    }
    :withdraw => @corrections[at].status = :withdrawn
    :decline => if person is :lead { @corrections[at].status = :declined } else { return false }
    :accept => {
      var after = copy self
      after.codes[spot.column][spot.row] = to.code[0]
      if approvers.size < (if after.leaders() == @leaders() { 1 } else { 2 }) { return false }
      for edit it in after.corrections {
        if it.status is :open and it.spot == spot { it.status = :superseded }
      }

      after.corrections[at].status = :accepted
      after.add_to_history()
      self = after
    }
  }

  true
}

type Run { team: List<TestClient>, model: Model = Model {} }

fn Run.expect_call(self, person: Person, call: calls.ExportCall<()>, is_allowed: Bool) {
  status = @team[Int(person)].post_call(call).status()
  expect if is_allowed { 200 <= status < 300 } else { 400 <= status < 500 }
}

fn Run.propose(edit self, author: Person, spot: Spot, to: Mark) {
  (at, from) = (cell(spot.species, spot.trait_name), @model.mark(spot))
  call = Server.reviewing.propose(at, Seen.of(from), to, "IVPP V14243", "")
  if to == from {
    expect @team[Int(author)].send(call) fails e and e.message.contains("already marked")
    return
  }

  @model.corrections.push(Proposed { author, spot, to, status: :open, approvers: [] })
  expect @team[Int(author)].send(call) == @model.corrections.size
}

// `age` counts back from the newest correction.
fn Run.act(edit self, person: Person, age: Int, act: Act) {
  if @model.corrections.is_empty() { return }
  number = max(@model.corrections.size - age, 1)
  stakes = details(@team[0], number).stakes
    else review.Stakes { leaders_before: [], leaders_after: [], objections: 0 }
  call = match act {
    :review(verdict) => Server.reviewing.give_verdict(number, verdict, "See the slab.")
    :accept => Server.accepting.accept(number, Seen.of(stakes))
    :withdraw => Server.reviewing.withdraw(number)
    :decline => Server.reviewing.decline(number, "That's a cast.")
  }

  is_allowed = @model.act(person, number - 1, act)
  @expect_call(person, call, is_allowed)
}

fn Run.add_or_remove(self, shape: Shape) {
  written = WrittenTree { name: shape.title, pairs: shape.pairs }
  if @model.shapes.find(shape) is some(at) {
    id = study_seen_by(@team[0]).candidates[at].id
    @expect_call(:lead, Server.trees.remove(id, Seen.of(written)), false)
  } else {
    @expect_call(:lead, Server.trees.add(written), false)
  }
}

fn Run.expect_agreement(self) {
  reader = @team[1]
  matrix = study_seen_by(reader).matrix
  expect matrix.cells().map(it => matrix.mark(it).code[0]) == @model.codes.flat_map(it => copy it)
  expect reader.send(Server.corrections.list()).reversed().map(it => (it.status, it.approvals))
    == @model.corrections.map(it => (it.status, it.approvers.size))
  expect reader.send(Server.history.list()).map(step => step.standings.map(it => it.score))
    == @model.scores
}

type Age = Int where 0 <= it <= 2

// Single acts seldom add up to an acceptance, so in `hurry` each person approves and tries one.
type Step =
  | propose(Person, Spot, Mark)
  | act(Person, Age, Act)
  | hurry(Person, Spot, Mark)
  | add_or_remove(Shape)
  | crash

test "the server agrees with a plain model" (steps: [Step; 16]) with scenarios {
  set_time_limit(5m)
  play(() => {
    (lead, ann, bo) = small_team()
    var run = Run { team: [lead, ann, bo] }
    for step in steps {
      match step {
        :propose(author, spot, to) => run.propose(author, spot, to)
        :act(person, age, act) => run.act(person, age, act)
        :hurry(author, spot, to) => {
          run.propose(author, spot, to)
          for person in Person.all {
            run.act(person, 0, :review(:approve))
            run.act(person, 0, :accept)
          }
        }
        :add_or_remove(shape) => run.add_or_remove(shape)
        :crash => {
          kill()
          start([])
        }
      }

      run.expect_agreement()
    }
  })
}
