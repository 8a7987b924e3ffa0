// What an undo has to be, by its entry in the history and the acceptance that's already there. That
// the entry has all that changed in the study is for history.stet.
part of state

fn check_undoing(before: State, after: State, edit tx: saved_state.Tx) {
  accepter_undoes_in_time = tx.keeps_rule(
    "an undo is by the accepter, within 24 hours and with a reason",
    after.history.all_changes(
      before.history,
      (_, _, now) => undoes_only(now, before, undo => undo.is_by_right()),
    ),
  )
  proved require accepter_undoes_in_time

  undo_puts_back_its_marks = tx.keeps_rule(
    "an undo puts back just its correction's marks",
    after.history.all_changes(
      before.history,
      (_, _, now) => undoes_only(now, before, undo => undo.is_whole()),
    ),
  )
  proved require undo_puts_back_its_marks

  undo_spares_later_work = tx.keeps_rule(
    "no mark is put back once it has changed again",
    after.history.all_changes(
      before.history,
      (_, _, now) => undoes_only(now, before, undo => undo.is_next_change(before)),
    ),
  )
  proved require undo_spares_later_work
}

// Whether `test` holds of the acceptance that `now` undoes. It's true if `now` isn't an undo.
fn undoes_only(now: HistoryEntry?, before: State, test: fn(Undo) -> Bool) -> Bool {
  entry = now else return true
  :undid_marks(number, back, reason) = entry.event else return true
  (revision, accepting) = before.acceptance_entry(number) else return false
  (_, made) = accepting.event.correction() else return false
  test(Undo { number, entry, back, reason, revision, accepting, made })
}

// `back` is what `entry` did to the marks. `made` is what `accepting` did, at that `revision`.
data Undo {
  number: Int,
  entry: HistoryEntry,
  back: MarkChanges,
  reason: Note,
  revision: Int,
  accepting: HistoryEntry,
  made: MarkChanges,
}

fn Undo.is_by_right(self) -> Bool {
  @entry.person_id == @accepting.person_id
    and @entry.at < @accepting.at + 24h
    and visible.shows_anything(@reason)
}

fn Undo.is_whole(self) -> Bool {
  @back.species == @made.species
    and @back.by_trait.all((name, _) => @made.by_trait.has(name))
    and @made.by_trait.all((name, shift) => @back.by_trait.get(name)?.to == shift.from)
}

// This is the harm to rule out: that an undo erases someone's later work.
fn Undo.is_next_change(self, before: State) -> Bool {
  before.history.count_by(it => it.undone, @number) == 0
    and not before.has_touched(@made, @revision)
}

// Whether an entry after `revision` has changed one of these marks.
fn State.has_touched(self, marks: MarkChanges, revision: Int) -> Bool {
  claim result == any key: Int {
    key > revision and @history.row(key) is some(later) and touches(later.event, marks)
  }

  @history.all().after(revision).values().any(later => touches(later.event, marks))
}

fn touches(event: Event, marks: MarkChanges) -> Bool {
  match event {
    :changed_marks(_, changes) | :undid_marks(_, changes, _) => overlap(marks, changes)
    :corrected(_, change) => marks.at(change.cell) is not none
    else => false
  }
}
