// A study is a job, its workers and its tape.
import json { Json }
import ./crew { Crew }
import ./job { Job, Task }
import ./older_study { StudyV1 }
import ./order { Order }
import ./proofs/key_spec { does_its_job, keeps_earlier_readings, times_only_what_was_in_hand }
import ./reading { Activity, Centis, Reading, WorkerId }
import ./tape { Tape, is_joined }

part keys

pub data Study {
  name: Text = "",
  created: Moment,
  job: Job = Job {},
  crew: Crew = Crew(),
  tape: Tape = Tape(),
  order: Order = Order {},
} where has_its_workers(tape, crew)

// Each reading is one of the crew's, and whatever is under way is the watched worker's.
fn has_its_workers(tape: Tape, crew: Crew) -> Bool {
  tape.readings.all(it => if it.is_open() {
    it.worker == crew.watched
  } else {
    crew.has(it.worker)
  })
}

pub Study is Json {
  is_saved = true
  version = 2

  fn upgrade(take old: StudyV1) -> Study {
    Study {
      name: old.name,
      created: old.created,
      job: old.job.without_ratings(),
      crew: old.job.crew(),
      tape: old.tape,
      order: old.order,
    }
  }
}

pub fn Study.in_hand(self) -> Reading? { @tape.readings[try @tape.in_hand()] }

// The chores that an interruption can be called. One that was waiting for it to end isn't among
// them, since that would make one trip into two.
pub fn Study.chores_for(self, at: Size) -> List<Task> {
  spec all = @tape.readings
  spec is_offered = all[at].activity is :interruption and all[at].ending is :tap(_, _)

  require at < @tape.readings.size
  claim is_offered or result.is_empty()
  claim every chore in result { @job.chores().has(chore) }

  // What it broke into is never offered, and every chore is if that was a step.
  claim if is_offered and @tape.start_of(at) is some(tap) {
    (every chore in result { all[tap.from].activity != :chore(chore.id) })
      and (not all[tap.from].is_step() or result == @job.chores())
  }

  if not @tape.readings[at].is_finished_interruption() { return [] }
  @job.chores().filter(it => not @tape.was_waiting(it.activity(), at))
}

// If that chore's key ended the interruption, the two were one trip, and become one reading.
pub fn Study.call_it_a_chore(edit self, at: Size, id: Int) {
  spec all = old @tape.readings
  spec is_offered = any chore in old @chores_for(at) { chore.id == id }
  spec is_one_trip = is_offered
    and all[at].ending is :tap(next, _)
    and next == at + 1
    and all[next].activity == :chore(id)
    and all[next].break_in is none

  require at < @tape.readings.size

  // The time observed doesn't change, and nor does the clock, or anything but the tape.
  claim @tape.observed() == old @tape.observed() and @tape.last_key_at == old @tape.last_key_at
  claim identical(self, Study { ..old self, tape: @tape })

  claim if is_one_trip { is_joined(all, @tape.readings, at) }

  // Otherwise all that changes is what that one reading was of, and only to a chore that's offered.
  claim if not is_one_trip {
    @tape.readings.size == all.size and every position, was in all {
      @tape.readings[position]
        == if position == at and is_offered { Reading { ..was, activity: :chore(id) } } else { was }
    }
  }

  if not @chores_for(at).any(it => it.id == id) { return }
  if @tape.runs_into(at, id) { @tape.join(at, id) } else { @tape.set_chore(at, id) }
}

pub fn Study.choose_worker(edit self, id: WorkerId) {
  claim @crew.watched == if @tape.is_running() { old @crew.watched } else { id }
  claim identical(@tape, old @tape)

  if not @tape.is_running() { @crew.watch(id) }
}

// Takes a tape from Undo or Redo. If that brings a run back, its worker is the one being watched.
pub fn Study.restore(edit self, take tape: Tape) {
  claim identical(@tape, old tape)
  claim @crew.watched == (@in_hand()?.worker else old @crew.watched)

  if tape.in_hand() is some(at) { @crew.watch(tape.readings[at].worker) }
  @tape = tape
}

pub fn Study.can_remove_worker(self, id: WorkerId) -> Bool {
  claim result == (@crew.workers.size >= 2 and every it in @tape.readings { it.worker != id })

  @crew.has_several() and not @tape.readings.any(it => it.worker == id)
}

pub fn Study.title(self) -> Str {
  if @name.is_blank() { "Untitled study" } else { @name }
}
