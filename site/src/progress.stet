// How far a study is from being trusted, for each task and as a whole.
import icons { Icon }
import locale
import ./colors { color_of }
import ./rules/findings { Evidence, Findings }
import ./rules/format
import ./rules/job { Job }
import ./rules/normal_cycle { find_mismatch, mismatch_percent, normal_cycle_of }
import ./rules/tallies { Tally }

pub view Advice(job: Job, findings: Findings) {
  live unusual = findings.judged.count(it => findings.is_unusual(it))

  <div class="advice" class.trusted={findings.is_trusted()}>
    <Icon name={if findings.is_trusted() { icons.circle_check } else { icons.eye }}/>
    <div>
      <h2>{headline(findings)}</h2>
      <p>{reasons(job, findings)}</p>
      if not findings.judged.is_empty() {
        for chore in findings.chores().filter(it => it.more() > 0) key chore.task.id {
          <p>{chore_advice(job, chore)}</p>
        }
      }
      if @unusual > 0 {
        <p>"The averages include {@unusual.with_noun("unusual reading")}. Check under Readings."</p>
      }
    </div>
  </div>
}

fn headline(findings: Findings) -> Text {
  if findings.steps().is_empty() { return "No steps yet" }
  if findings.is_trusted() { return "You've watched enough" }
  cycles = findings.cycles_to_watch()
  if cycles == 0 { return "Keep watching for chores" }
  if findings.judged.is_empty() { return "Watch at least {cycles} cycles" }
  "Watch {cycles.with_noun("more cycle")}"
}

fn reasons(job: Job, findings: Findings) -> Text {
  if findings.steps().is_empty() { return "Split the job into steps under Job." }
  if findings.judged.is_empty() {
    return "The more a step varies, the more readings it will need."
  }

  if findings.is_trusted() {
    return "Every step's average is within ±{job.precision}%, at 95% confidence."
  }

  names = findings.evidence.filter(it => it.more() > 0).map(it => "“{it.task.name}”")
  if names.size > 3 {
    return "The count is an estimate, and moves as readings come in."
  }

  "{locale.list(names)} {if names.size == 1 { "needs" } else { "need" }} more readings."
}

fn chore_advice(job: Job, chore: Evidence) -> Text {
  readings = chore.more().with_noun("more reading")
  "“{chore.task.name}” needs {readings}, about {chore.cycles_to_watch(job).with_noun("cycle")}."
}

// Ratings that disagree widen the spreads, so this goes by the advice on how much more to watch.
pub view RatingWarning(tallies: [Tally]) {
  live cycles = tallies.filter_map(it => normal_cycle_of(it))

  if find_mismatch(@cycles) is some(found) {
    (shortest, longest) = (@cycles[found.0], @cycles[found.1])
    <p class="warning">
      <b>"Check {shortest.name}'s and {longest.name}'s ratings. "</b>
      "Their normal cycles, "
      <span class="time">{format.normal(shortest.time())}</span>
      " and "
      <span class="time">{format.normal(longest.time())}</span>
      ", are more than {mismatch_percent}% apart."
    </p>
  }
}

pub view Meters(job: Job, findings: Findings) {
  <ul class="meters">
    for it in findings.evidence key it.task.id {
      <li class={color_of(job, it.task.activity())}>
        <span class="name">{it.task.name}</span>
        <span class="track">
          <span style.width="{min(100, it.count() * 100 / it.needed)}%"></span>
        </span>
        <span class="count muted">"{it.count()} counted"</span>
        <NeedBadge evidence={it}/>
      </li>
    }
  </ul>
}

pub view NeedBadge(evidence: Evidence) {
  if evidence.more() == 0 {
    <span class="badge success">"Enough"</span>
  } else {
    <span class="badge warning">"{evidence.more()} more"</span>
  }
}
