import ./samples { fold_and_fill }
import ./study { Study }

// The waits are on both sides of the limit, and two shorter ones can add up to more than it.
table Gap    | centis: Int {
  no_time    | 0
  an_instant | 1
  short      | 600
  at_limit   | 1000
  past_limit | 1001
  an_hour    | 360_000
}

type Act = space | stop | correct | undo | redo
type Repeats = Int where 1 <= it <= 3

// Gives each act its time on the clock. Repeats take Undo and Redo further back and forth.
fn schedule(script: [(Gap, Act, Repeats)]) -> List<(Centis, Act)> {
  var acts: List<(Centis, Act)> = [(0, :space)], now: Centis = 0
  for (gap, act, repeats) in script {
    now += gap.centis
    acts.grow_by(repeats, (now, act))
  }

  acts
}

fn perform(edit study: Study, edit history: History, act: Act, now: Centis) -> Outcome {
  before = copy study.tape
  match act {
    :undo => return history.undo(edit study.tape, now)
    :redo => return history.redo(edit study.tape, now)
    :space => study.press(:tap, now)
    :stop => study.press(:stop, now)
    :correct => if before.readings.first() is some(first) {
      study.tape.mark_reading(0, first.mark.after_fumble_key())
    }
  }

  if study.tape != before { history.record(before) }
  :done
}

data Change { before: Tape, after: Tape, act: Act, made_at: Int, undone_at: Int = 0 }

fn is_start(change: Change) -> Bool { change.act == :space and not change.before.is_running() }

test "whatever is undone or redone, no stop of over ten seconds is in the time observed" (
  script: List<(Gap, Act, Repeats)>,
) {
  var study = fold_and_fill(), history = History()
  var last_ran_at = 0, breaks = 0
  for (now, act) in schedule(script) {
    if study.tape.is_running() { last_ran_at = now }
    _ = perform(edit study, edit history, act, now)
    if study.tape.is_running() and now - last_ran_at > 1000 { breaks += now - last_ran_at }
    expect study.tape.observed() + study.tape.since_last_key(now) <= now - breaks
  }
}

test "Undo and Redo go along a plain list, but not over a late Stop or Start" (
  script: List<(Gap, Act, Repeats)>,
) {
  var study = fold_and_fill(), history = History()
  var changes = List<Change>(), done = 0
  for (now, act) in schedule(script) {
    before = copy study.tape
    outcome = perform(edit study, edit history, act, now)
    match act {
      :undo if done == 0 => expect outcome == :nothing_left
      :redo if done == changes.size => expect outcome == :nothing_left
      :undo if changes[done - 1].act == :stop and now - changes[done - 1].made_at > 1000 =>
        expect outcome == :too_late
      :redo if is_start(changes[done]) and now - changes[done].undone_at > 1000 =>
        expect outcome == :too_late
      :undo => {
        expect outcome == :done
        done -= 1
        changes[done].undone_at = now
      }
      :redo => {
        expect outcome == :done
        done += 1
      }
      else => if study.tape != before {
        changes.truncate(done)
        changes.push(Change { before, after: study.tape, act, made_at: now })
        done += 1
      }
    }

    expect study.tape == if done == 0 { Tape() } else { changes[done - 1].after }
  }
}

test "a Stop that's undone and redone still goes by when it was pressed" {
  var study = fold_and_fill(), history = History()
  acts: List<(Centis, Act)> = [(0, :space), (200, :stop), (700, :undo), (1100, :redo)]
  for (now, act) in acts { expect perform(edit study, edit history, act, now) == :done }
  expect history.undo(edit study.tape, 1201) == :too_late
}

test "each undone Start goes by its own Undo, and not by the latest" {
  var study = fold_and_fill(), history = History()
  acts: List<(Centis, Act)> = [
    (0, :space), (100, :stop), (200, :space),
    (300, :undo), (400, :undo), (9000, :undo), (9000, :redo), (9000, :redo),
  ]
  for (now, act) in acts { expect perform(edit study, edit history, act, now) == :done }
  expect history.redo(edit study.tape, 9000) == :too_late
}

test "a stop stands if the clock has been put back past it" {
  (stop, restart) = each((Act.stop, Act.undo), (Act.undo, Act.redo))
  var study = fold_and_fill(), history = History()
  _ = perform(edit study, edit history, :space, 0)
  _ = perform(edit study, edit history, stop, 500)
  expect perform(edit study, edit history, restart, 499) == :too_late
}
