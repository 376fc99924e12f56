import ./rules/job { Job }
import ./rules/reading { Activity }

const step_colors = 6

// The class that sets an activity's `--color`, from style.css.
pub fn color_of(job: Job, activity: Activity) -> HtmlName {
  if activity is :chore(_) { return "color-chore" }
  at = job.steps().find_where(it => it.activity() == activity) else return "color-none"
  "color-{at % step_colors + 1}"
}

pub view Swatch(job: Job, activity: Activity) {
  <span class="swatch {color_of(job, activity)}"></span>
}
