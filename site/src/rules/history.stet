// Undo and Redo. They cover the tape alone, so taking back a tap never loses a change to the job.
import extra/undo
import ./reading { Centis }
import ./tape { Tape }

// A running tape that's brought back has run all along. That's right after a slip of the finger,
// but would count a break as work.
pub const slip_seconds = 10

// A version that's waiting for Redo has the time of the Undo that put it there.
data Version { tape: Tape, undone_at: Centis? = none }

pub type History { versions: undo.History<Version> }

pub type Outcome = done | nothing_left | too_late

pub fn History.new() -> History {
  History { versions: undo.History<Version>.new(max_steps: 100) }
}

pub fn History.can_undo(self) -> Bool { @versions.can_undo() }
pub fn History.can_redo(self) -> Bool { @versions.can_redo() }
pub fn History.clear(edit self) { @versions.clear() }

pub fn History.record(edit self, take before: Tape) { @versions.record(Version { tape: before }) }

pub fn History.undo(edit self, edit tape: Tape, now: Centis) -> Outcome {
  // The last key on a stopped tape is its Stop, even if that has been undone and redone since.
  claim if tape.is_running() and not old tape.is_running() {
    0 <= now - old tape.last_key_at <= 1000
  }

  claim result is :done or identical(tape, old tape)

  var version = Version { tape, undone_at: now }
  if not @versions.undo(edit version) { return :nothing_left }
  if restarts(tape, version.tape) and not is_slip(tape.last_key_at, now) {
    @versions.redo(edit version)
    return :too_late
  }

  tape = version.tape
  :done
}

pub fn History.redo(edit self, edit tape: Tape, now: Centis) -> Outcome {
  claim result is :done or identical(tape, old tape)

  var version = Version { tape }
  if not @versions.redo(edit version) { return :nothing_left }
  undone_at = version.undone_at else panic("only Undo leaves a version to redo")
  if restarts(tape, version.tape) and not is_slip(undone_at, now) {
    @versions.undo(edit version)
    return :too_late
  }

  tape = version.tape
  :done
}

fn restarts(from: Tape, to: Tape) -> Bool { to.is_running() and not from.is_running() }

// If the device's clock has been put back past the stop, nobody knows how long that was.
fn is_slip(stopped_at: Centis, now: Centis) -> Bool { 0 <= now - stopped_at <= slip_seconds * 100 }

// If Undo stopped the watch, Redo sets it going again just when it comes within ten seconds.
pub proof fn redo_follows_only_a_slip(
  history: History,
  tape: Tape,
  undone_at: Centis,
  now: Centis,
  undone: Tape,
  redone: Tape,
) {
  require undone_and_redone(history, tape, undone_at, now) == (undone, redone)
  require tape.is_running() and not undone.is_running()

  claim redone == if 0 <= now - undone_at <= 1000 { tape } else { undone }
}

// To a proof, this is none if a call panics.
fn undone_and_redone(
  take history: History,
  take tape: Tape,
  undone_at: Centis,
  now: Centis,
) -> (Tape, Tape)? {
  _ = history.undo(edit tape, undone_at)
  undone = copy tape
  _ = history.redo(edit tape, now)
  (undone, tape)
}
