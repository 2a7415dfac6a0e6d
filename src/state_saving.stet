// Saving a notebook with its line of history, and the words in which a mutation claims that it did
// so as the rules ask.
part of state

// Saves a notebook, and adds what was done to its history.
pub fn State.save(
  edit self,
  tx: saved_state.Tx,
  student_id: Str,
  take book: Notebook,
  step: Size,
  run: Size,
  take action: Action,
) {
  claim if succeeds {
    @only_saves(old self, tx, student_id) and identical(@saved_notebook(student_id), old book)
  }

  claim if succeeds and old action is :confirmed(_) {
    line_confirms(self, student_id, (old self).history.count_under(student_id), step, run)
  }

  claim if succeeds and old action is :cancelled {
    run_cancelled_on(self, student_id, (old self).history.count_under(student_id)) == (step, run)
  }

  // A cancel locks each run before it that has been confirmed.
  claim if succeeds and old action is :cancelled {
    every at: Int {
      every earlier: Int {
        if (at, earlier) < (step, run) and (old self).has_confirmation(student_id, at, earlier) {
          @has_later_cancel(student_id, at, earlier)
        }
      }
    }
  }

  @put_notebook(student_id, book)
  @add_event(student_id, Event { at: tx.now, user_id: tx.user_id, step, run, action })

  // The new line comes after every confirmation, and leaves those as they were.
  spec added = (old self).history.count_in(:under(student_id))
  prove added < @history.count_in(:under(student_id))
  prove if old action is :cancelled { run_cancelled_on(self, student_id, added) == (step, run) }
  prove every at: Int {
    every earlier: Int {
      if (old self).has_confirmation(student_id, at, earlier) {
        any line in 0..added { line_confirms(self, student_id, line, at, earlier) }
      }
    }
  }
}

pub fn State.put_notebook(edit self, student_id: Str, take book: Notebook) {
  @notebooks.put(student_id, Private(student_id, book))
}

pub fn State.add_event(edit self, student_id: Str, take event: Event) {
  @history.insert((student_id, @history.count_under(student_id)), Private(student_id, event))
}

// ## For claims

// A claim never runs, so this can't give a notebook away.
pub spec fn State.saved_notebook(self, id: Text) -> Notebook { opened(@notebooks.row(id)) }

// The same, once it has the course's latest issue.
pub spec fn State.current_notebook(self, id: Text) -> Notebook {
  book = @saved_notebook(id)
  is_at_first = book.started.size <= 1 and ledger.runs_confirmed(book, 0) == 0
  if is_at_first {
    Notebook { ..book, issued: max(book.issued, @course.issue()) }
  } else {
    book
  }
}

// Whether all that has changed since `before` is this student's notebook, and one new line in its
// history, which is signed and dated.
spec fn State.only_saves(self, before: State, tx: saved_state.Tx, id: Text) -> Bool {
  line = (id, before.history.count_under(id))
  identical(self, State { ..before, notebooks: @notebooks, history: @history })
    and @notebooks.differs_only_at(before.notebooks, id)
    and @history.differs_only_at(before.history, line)
    and before.history.row(line) is none
    and @history.count_in(:under(id)) == before.history.count_in(:under(id)) + 1
    and @history.row(line)?.read(private_rows.read_as(id)) is some(event)
    and event.user_id == tx.user_id
    and event.at == tx.now
}

// A mutation that claims this gives the proof of `rules` all that it needs.
pub spec fn State.is_lawful_save(self, before: State, tx: saved_state.Tx, id: Text) -> Bool {
  (was, now) = (before.saved_notebook(id), @saved_notebook(id))
  @only_saves(before, tx, id)
    and meets_rules_on_supply(before, was, now)
    and meets_rules_on_runs(before, was, now)
    and meets_rules_on_locks(before, id, was, now)
    and meets_rules_on_cancels(before, tx, id, was, now)
    and meets_rules_on_authors(tx, id, was, now)
    and meets_rules_on_top_ups(before, was, now)
    and meets_rules_on_history(before, self, tx, id)
}
