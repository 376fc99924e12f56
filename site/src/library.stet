// The studies that are saved in this browser, and the one that the address says is open.
import page
import router
import storage
import widgets/toasts
import ./rules/job { Job, Task }
import ./rules/study { Study }

live saved = storage.records<Study>("studies")

pub live is_loading = @saved.is_loading
pub live studies = @saved.all
pub live open_id = router.query("study") else ""
pub live open_study: Study? = @saved.all.get(@open_id)

pub fn add_and_open(take study: Study) {
  id = page.uuid()
  @saved.set(id, study)
  router.push("?study={id}")
}

pub fn change(make_change: fn(edit Study)) { @saved.change(@open_id, make_change) }

pub fn change_job(make_change: fn(edit Job)) { change(study => make_change(edit study.job)) }

pub fn change_task(id: Int, make_change: fn(edit Task)) {
  change_job(job => job.change_task(id, make_change))
}

pub action remove_task(task: Task) {
  overlap if running

  // Another study may be open by the time that the toast's button is pressed.
  study_id = @open_id
  change_task(task.id, it => it.is_removed = true)
  if await toasts.show_with_button("Removed “{task.name}”", "Put it back") {
    @saved.change(study_id, study => study.job.change_task(task.id, it => it.is_removed = false))
  }
}
