// The studies that are saved in this browser, and the one that the address says is open.
import page
import router
import storage
import widgets/toasts
import ./rules/crew { Crew, Refusal }
import ./rules/history { History, Outcome }
import ./rules/job { Job, Task }
import ./rules/reading { Centis, WorkerId }
import ./rules/study { Study }
import ./rules/study_file { read_study }
import ./rules/tape { Tape }

live saved = storage.records<Study>("studies", on.outside_change: @history.clear())

var history = History()

task forget_other_studies {
  restart on @open_id

  @history.clear()
}

pub live is_loading = @saved.is_loading
pub live is_unavailable = @saved.is_unavailable
pub live studies = @saved.all
pub live unreadable = @saved.unreadable.size
pub live open_id = router.query("study") else ""
pub live open_study: Study? = @saved.all.get(@open_id)
pub live can_undo = @history.can_undo()
pub live can_redo = @history.can_redo()

pub fn add_and_open(take study: Study) {
  id = page.uuid()
  @saved.set(id, study)
  router.push("?study={id}")
}

pub action open_file(file: File) {
  queue if running

  if await Files.read_text(file) is some(text) and read_study(text) is some(study) {
    add_and_open(study)
  } else {
    toasts.show("That file isn't a study from this page, or it has been damaged.", kind: :error)
  }
}

pub fn delete(id: Str) {
  @saved.remove(id)
  router.replace("?")
}

pub fn change(make_change: fn(edit Study)) { @saved.change(@open_id, make_change) }

// Makes a change that Undo can take back.
pub fn record(make_change: fn(edit Study)) {
  before = @open_study else return
  var after = before
  make_change(edit after)
  if after.tape == before.tape { return }
  @history.record(before.tape)
  @saved.set(@open_id, after)
}

pub fn undo_last(now: Centis) {
  var tape = @open_study?.tape else return
  outcome = @history.undo(edit tape, now)
  save_or_refuse(tape, outcome, "undo that Stop")
}

pub fn redo_last(now: Centis) {
  var tape = @open_study?.tape else return
  outcome = @history.redo(edit tape, now)
  save_or_refuse(tape, outcome, "redo that Start")
}

fn save_or_refuse(take tape: Tape, outcome: Outcome, attempt: Str) {
  match outcome {
    :done => change(study => study.restore(tape))
    :too_late => say_too_late(attempt)
    :nothing_left => {}
  }
}

// A toast that has a button goes when its caller is stopped, so each of these replaces the last.
action say_too_late(attempt: Text) {
  restart if running

  notice = "It's too late to {attempt}. Space begins a new cycle."
  _ = await toasts.show_with_button(notice, "OK", duration: 5s)
}

pub fn change_job(make_change: fn(edit Job)) { change(study => make_change(edit study.job)) }

pub fn change_task(id: Int, make_change: fn(edit Task)) {
  change_job(job => job.change_task(id, make_change))
}

// Returns the reason if the change is refused.
pub fn change_names(make_change: fn(edit Crew) fails Refusal) -> Refusal? {
  @saved.change(@open_id, study => make_change(edit study.crew)) catch refusal { return refusal }
  none
}

pub fn remove_worker(id: WorkerId) {
  change(study => study.crew.remove(id))

  // Undo or Redo could bring back readings of theirs.
  @history.clear()
}

pub action remove_task(task: Task) {
  overlap if running

  // Another study may be open by the time that the toast's button is pressed.
  study_id = @open_id
  change_task(task.id, it => it.is_removed = true)
  if await toasts.show_with_button("Removed “{task.name}”", "Put it back") {
    @saved.change(study_id, study => study.job.change_task(task.id, it => it.is_removed = false))
  }
}
