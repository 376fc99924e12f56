// Undo and Redo. They cover the tape alone, so taking back a tap never loses a change to the job.
import extra/undo
import ./reading { Centis }
import ./tape { Tape }

pub type History { steps: undo.History<Tape> }

pub type Outcome = done | nothing_left | too_late

pub fn History.new() -> History { History { steps: undo.History<Tape>.new(max_steps: 100) } }

pub fn History.can_undo(self) -> Bool { @steps.can_undo() }
pub fn History.can_redo(self) -> Bool { @steps.can_redo() }
pub fn History.clear(edit self) { @steps.clear() }

pub fn History.record(edit self, take before: Tape) { @steps.record(before) }

pub fn History.undo(edit self, edit tape: Tape, _now: Centis) -> Outcome {
  if @steps.undo(edit tape) { :done } else { :nothing_left }
}

pub fn History.redo(edit self, edit tape: Tape, _now: Centis) -> Outcome {
  if @steps.redo(edit tape) { :done } else { :nothing_left }
}
