// What the proofs in this folder are stated with. None of it runs.
import ../reading { Centis, Mark }
import ../study { Press, Study }
import ../verdicts { judge }

pub spec fn counts(study: Study, at: Size) -> Bool { judge(study)[at].verdict == :counted }

// Each of these gives the study as a key or a correction leaves it. To a proof, that's none if the
// call panics.
pub fn pressed(take study: Study, press: Press, now: Centis) -> Study? {
  study.press(press, now)
  study
}

pub fn with_missed_end(take study: Study, at: Size, is_missed: Bool) -> Study? {
  study.tape.set_missed_end(at, is_missed)
  study
}

pub fn with_missed_start(take study: Study, at: Size, is_missed: Bool) -> Study? {
  study.tape.set_missed_start(at, is_missed)
  study
}

pub fn with_mark(take study: Study, at: Size, mark: Mark) -> Study? {
  study.tape.mark_reading(at, mark)
  study
}

pub fn with_chore(take study: Study, at: Size, id: Int) -> Study? {
  study.call_it_a_chore(at, id)
  study
}
