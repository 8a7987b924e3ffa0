// What the history says became of a proposal. A closed proposal never changes, so whatever happens
// to it later is found here.
part of state

pub fn State.status_of(self, _reader: User, number: Int, saved: Correction) -> Status {
  if @is_undone(number) { :undone } else { saved.status }
}

fn State.is_undone(self, number: Int) -> Bool { @history.count_by(it => it.undone, number) > 0 }

// The change to the trees that was made by accepting this proposal, if any was.
pub fn State.change_made_by(self, _reader: User, number: Int) -> TreeChange? {
  for row in @history.all() {
    if row.value().event is :changed_trees(named, change) and named == number { return change }
  }

  none
}

// The acceptance or the undo that superseded this correction, if any did. A save gives its remarks
// and its entry in the history the same time, so this finds it for an older release's data too.
pub fn State.superseder_of(self, reader: User, number: Int, changes: MarkChanges) -> Event? {
  notice = try @remarks_for(reader, number).first_where(it => it.deed == :closed(:superseded))
  for row in @history.all() {
    entry = row.value()
    if entry.at == notice.at
        and entry.event.marks() is some((_, made))
        and made.shares_a_mark_with(changes) {
      return entry.event
    }
  }

  none
}

// The entry for accepting this correction, and its revision.
fn State.acceptance_entry(self, number: Int) -> (Int, HistoryEntry)? {
  // An undo and its rules both start from this, so it's tied to the rows and not just the index.
  claim match result {
    some((revision, entry)) =>
      identical(@history.row(revision), some(entry)) and entry.event.correction()?.0 == number
    none => every key: Int { @history.row(key)?.event.correction()?.0 != number }
  }

  try @history.all_with_key(it => it.accepted, number).to_list().first()
}

// The acceptance that this entry records, with each change to the marks since.
fn State.acceptance_at(self, revision: Int, entry: HistoryEntry) -> Acceptance? {
  (_, changes) = try entry.event.correction()
  Acceptance { at: entry.at, changes, later: @marks_changed_after(revision) }
}

fn State.marks_changed_after(self, revision: Int) -> List<MarkChanges> {
  claim every key: Int {
    if key > revision and @history.row(key)?.event.marks() is some((_, changes)) {
      any listed in result { identical(listed, changes) }
    }
  }

  @history.all().after(revision).values().filter_map(it => it.event.marks()?.1)
}
