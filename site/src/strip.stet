// One task's normal times as dots along a line. Every strip has its average in the middle and the
// same relative scale, so a long step's spread can be compared with a short one's.
import ./colors { color_of }
import ./rules/crew { Crew }
import ./rules/findings { Evidence }
import ./rules/format
import ./rules/job { Job }
import ./rules/verdicts { Judged }

pub view Strip(job: Job, crew: Crew, evidence: Evidence, judged: [Judged]) {
  spread = evidence.spread else return

  if spread.mean == 0.0 { return }

  activity = evidence.task.activity()

  <svg
    class="strip {color_of(job, activity)}"
    role="img"
    aria-label="The readings of {evidence.task.name}"
  >
    target = reach(evidence.tolerance, spread.mean)
    <rect
      class="target"
      x="{(50.0 - target).to_fixed(1)}%"
      width="{(2.0 * target).to_fixed(1)}%"
      height="36"
      rx="3"
    />
    <line class="axis" x1="0" x2="100%" y1="30" y2="30"/>
    if spread.margin() is some(margin) {
      doubt = reach(margin, spread.mean)
      <line
        class="margin"
        x1="{(50.0 - doubt).to_fixed(1)}%"
        x2="{(50.0 + doubt).to_fixed(1)}%"
        y1="30"
        y2="30"
      />
    }
    for it in judged if it.reading.activity == activity and it.reading.ending is :tap(_, _) {
      <Dot crew={crew} judged={it} mean={spread.mean}/>
    }
  </svg>
}

// How far a length of time reaches from the middle, as a percentage of the strip.
fn reach(time: F64, mean: F64) -> F64 { (100.0 * time / mean).clamp(-50.0, 50.0) }

// Dots are staggered by cycle, so that equal readings don't hide each other.
view Dot(crew: Crew, judged: Judged, mean: F64) {
  reading = judged.reading

  <circle
    class.excluded={judged.verdict != :counted}
    cx="{(50.0 + reach(F64(judged.normal_time) - mean, mean)).to_fixed(1)}%"
    cy={8 + reading.cycle * 3 % 5 * 3}
    r="4"
    data-tip="Cycle {reading.cycle}: {time_text(crew, judged)} · {judged.verdict.label}"
  />
}

fn time_text(crew: Crew, judged: Judged) -> Text {
  time = "{format.seconds(judged.reading.time)} s"
  if not crew.has_several() { return time }
  "{time} by {crew.worker(judged.reading.worker).name}, {format.normal(F64(judged.normal_time))} normal"
}

pub view StripLegend() {
  <ul class="legend color-2">
    <li><svg aria-hidden="true"><circle cx="10" cy="7" r="4"/></svg>"Counted"</li>
    <li><svg aria-hidden="true"><circle class="excluded" cx="10" cy="7" r="4"/></svg>"Excluded"</li>
    <li>
      <svg aria-hidden="true"><line class="margin" x1="2" x2="18" y1="7" y2="7"/></svg>
      "Where the true average lies, at 95% confidence"
    </li>
    <li>
      <svg aria-hidden="true"><rect class="target" width="20" height="14" rx="3"/></svg>
      "Close enough to trust"
    </li>
  </ul>
}
