// When two taps go together, and what marking them excludes. That they share one mark is a rule of
// the tape.
import ../reading { Centis }
import ../study { Press, Study }
import ./outcomes { counts, pressed, with_missed_end, with_missed_start }

// A chore's or an interruption's start goes with a step's end just when the key before it was the
// Space that ended that step, no more than three seconds earlier.
pub proof fn start_goes_with_the_space_just_before(
  study: Study,
  earlier: Press,
  earlier_at: Centis,
  between: Study,
  press: Press,
  now: Centis,
  after: Study,
) {
  spec begun = between.tape.readings.size
  spec ends_step = earlier is :tap and study.in_hand() is some(held) and held.is_step()

  require earlier is not :fumble and pressed(study, earlier, earlier_at) == between
  require pressed(between, press, now) == after
  require after.tape.readings.get(begun) is some(it) and not it.is_step()

  claim after.tape.readings[begun].break_in?.goes_with
    == if ends_step and earlier_at <= now <= earlier_at + 300 { study.tape.in_hand() } else { none }

  prove between.tape.in_hand() is not none
  if between.tape.in_hand() is some(held) {
    spec all = between.tape.readings
    if ends_step and study.tape.in_hand() is some(step) {
      prove held + 1 == begun and all[step].is_step() and all[step].leads_into(held, held + 1)
      prove every other in 0..begun { other == step or not all[other].leads_into(held, held + 1) }
      prove after.tape.readings[begun].break_in?.goes_with
        == if earlier_at <= now <= earlier_at + 300 { some(step) } else { none }
    } else {
      prove if held + 1 == begun and earlier is not :missed_tap {
        every other in 0..begun {
          not all[other].is_step() or not all[other].leads_into(held, held + 1)
        }
      }

      prove after.tape.readings[begun].break_in?.goes_with is none
    }
  }
}

// A chore that was noticed late is partly in the step before it. Whichever of the two taps is
// marked, neither of those counts, and nor does the step between the taps.
pub proof fn marking_either_tap_excludes_all_three(
  study: Study,
  step: Size,
  begun: Size,
  after: Study,
) {
  require study.tape.readings.get(begun)?.break_in?.goes_with == step
  require with_missed_end(study, step, true) == after
    or with_missed_start(study, begun, true) == after

  claim not counts(after, step) and not counts(after, begun - 1) and not counts(after, begun)
}
