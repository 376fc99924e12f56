// How much each task varies, and how many more readings it needs.
import ./library { change_job }
import ./percent_field { PercentField }
import ./progress { NeedBadge }
import ./rules/crew { Crew }
import ./rules/findings { Evidence, Findings }
import ./rules/format
import ./rules/job { Job }
import ./strip { Strip, StripLegend }
import ./tables { drawn }
import ./task_table { TaskTable }

pub view Spreads(job: Job, crew: Crew, findings: Findings) {
  live columns = [
    drawn("strip", "Spread", numeric: false),
    drawn("average", "Average"),
    drawn("range", "Range"),
    drawn("margin", "Margin"),
    drawn("count", "Counted"),
    drawn("more", "Needs"),
  ]

  <section class="card stack spreads">
    <hgroup>
      <h2>"How much each step varies"</h2>
      <p>
        "Each dot is a reading. A line runs from half of its average to one and a half times it."
      </p>
      if crew.has_several() {
        <p>
          "The dots, margins, readings needed and unusual readings go by normal times, which allow for each worker's pace. Average and Range are in watch times."
        </p>
      }
    </hgroup>
    <TaskTable
      job={job}
      label="Spread"
      items={findings.evidence}
      task_of={it => it.task}
      columns={@columns}
    >
      view cell(evidence, field) {
        match field {
          "strip" => <Strip job={job} crew={crew} evidence={evidence} judged={findings.judged}/>
          "more" => <NeedBadge evidence={evidence}/>
          else => "{figure(evidence, field)}"
        }
      }
    </TaskTable>
    <StripLegend/>
    <Strictness job={job}/>
  </section>
}

fn figure(evidence: Evidence, field: Str) -> Text {
  match (field, evidence.watch_spread) {
    ("count", _) => "{evidence.count()}"
    ("average", some(spread)) => format.average(spread.mean)
    ("range", some(spread)) =>
      "{format.seconds(spread.shortest)}–{format.seconds(spread.longest)} s"
    ("margin", _) => margin_text(evidence)
    else => "–"
  }
}

fn margin_text(evidence: Evidence) -> Text {
  spread = evidence.spread else return "–"
  margin = spread.margin() else return "–"
  if spread.mean == 0.0 { "–" } else { "±{(100.0 * margin / spread.mean).to_fixed(1)}%" }
}

view Strictness(job: Job) {
  <div class="pair">
    <label>
      "Trust a step when its margin is within"
      <PercentField
        aria-label="Margin to trust"
        sign="±"
        value={job.precision}
        on.change={change_job(it => it.precision = value)}
      />
      <small>
        "A chore's margin is measured against the whole normal time of the pieces that share it."
      </small>
    </label>
    <label>
      <input
        type="checkbox"
        role="switch"
        aria-label="Count fumbles"
        checked={job.counts_fumbles}
        on.change={change_job(it => it.counts_fumbles = checked)}
      />
      "Count fumbles"
      <small>"Turn this on if fumbles come with the job, as with flimsy cartons."</small>
    </label>
  </div>
}
