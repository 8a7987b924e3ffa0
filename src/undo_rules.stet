// What an undo has to be, by its entry in the history and the acceptance that's already there. That
// the entry has all that changed in the study is for history_rules.stet.
part of state

// Whether `test` holds of the acceptance that `now` undoes. It's true if `now` isn't an undo.
fn undoes_only(now: HistoryEntry?, before: State, test: fn(Undo) -> Bool) -> Bool {
  entry = now else return true
  :undid_marks(number, back, reason) = entry.event else return true
  (revision, accepting) = before.acceptance_entry(number) else return false
  (_, made) = accepting.event.correction() else return false
  test(Undo { number, entry, back, reason, revision, accepting, made })
}

// `back` is what `entry` did to the marks. `made` is what `accepting` did, at that `revision`.
data Undo {
  number: Int,
  entry: HistoryEntry,
  back: MarkChanges,
  reason: Note,
  revision: Int,
  accepting: HistoryEntry,
  made: MarkChanges,
}

fn Undo.is_by_right(self) -> Bool {
  @entry.person_id == @accepting.person_id
    and @entry.at < @accepting.at + 24h
    and visible.shows_anything(@reason)
}

fn Undo.is_whole(self) -> Bool {
  @back.species == @made.species
    and @back.by_trait.all((name, _) => @made.by_trait.has(name))
    and @made.by_trait.all((name, shift) => @back.by_trait.get(name)?.to == shift.from)
}

// This is the harm to rule out: that an undo erases someone's later work.
fn Undo.is_next_change(self, before: State) -> Bool {
  before.history.count_by(it => it.undone, @number) == 0
    and not before.has_touched(@made, @revision)
}

// Whether an entry after `revision` has changed one of these marks.
fn State.has_touched(self, marks: MarkChanges, revision: Int) -> Bool {
  claim result == any key: Int {
    key > revision and @history.row(key) is some(later) and touches(later.event, marks)
  }

  @history.all().after(revision).values().any(later => touches(later.event, marks))
}

fn touches(event: Event, marks: MarkChanges) -> Bool {
  match event {
    :changed_marks(_, changes) | :undid_marks(_, changes, _) => overlap(marks, changes)
    :corrected(_, change) => marks.at(change.cell) is not none
    else => false
  }
}
