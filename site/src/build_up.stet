// The sum that gives the standard time, with the pace and the allowance that go into it.
import extra/data_table { Column }
import ./library { change_job }
import ./pace_fields { TaskPace, WorkerPace, pace_hint }
import ./percent_field { PercentField }
import ./rules/crew { Crew }
import ./rules/format
import ./rules/job { Job }
import ./rules/standard { Share, Standard }
import ./tables { drawn }
import ./task_table { TaskTable, average_text, normal_average_text }

pub view BuildUp(job: Job, crew: Crew, standard: Standard) {
  <section class="card stack build-up">
    <h2>"From the watch to a fair time"</h2>
    <div class="sides">
      <Judgments job={job} crew={crew}/>
      <div>
        <TaskTable
          job={job}
          label="Time per piece"
          items={standard.shares}
          task_of={it => it.task}
          columns={columns_for(crew)}
        >
          view cell(share, field) {
            <ShareCell job={job} crew={crew} share={share} field={field}/>
          }
        </TaskTable>
        if standard.covers_every_step() { <Totals job={job} standard={standard}/> }
      </div>
    </div>
  </section>
}

// Several workers each have a table of their own, for their averages and paces.
fn columns_for(crew: Crew) -> List<Column> {
  (first, second) = if crew.has_several() {
    (drawn("count", "Counted"), drawn("normal", "Normal average"))
  } else {
    (drawn("average", "Average"), drawn("pace", "× Pace"))
  }

  [first, second, drawn("pieces", "÷ Pieces"), drawn("per_piece", "= Per piece")]
}

view ShareCell(job: Job, crew: Crew, share: Share, field: Str) {
  match field {
    "count" => "{share.times.size}"
    "normal" => "{normal_average_text(share)}"
    "average" => "{average_text(share)}"
    "pace" => <TaskPace
      worker={crew.workers[0]}
      task={share.task}
      label="Pace for {share.task.name}"
    />
    "pieces" => "{job.pieces_served(share.task).with_commas()}"
    else => "{per_piece_text(share)}"
  }
}

fn per_piece_text(share: Share) -> Text {
  if share.times.is_empty() { "–" } else { format.per_piece(share.per_piece) }
}

view Judgments(job: Job, crew: Crew) {
  <div class="stack">
    if crew.workers is [only] {
      <label>
        "Worker's pace"
        <WorkerPace worker={only} label="Worker's pace"/>
        <small>{pace_hint}</small>
      </label>
    } else {
      <p class="muted">
        "A reading's normal time is its time multiplied by its worker's pace, below. Every reading weighs the same, whoever did it."
      </p>
    }
    <label>
      "Allowance for rest"
      <PercentField
        aria-label="Allowance for rest"
        value={job.allowance}
        on.change={change_job(it => it.allowance = value)}
      />
      <small>"Added to the normal time, for breaks and tiredness."</small>
    </label>
  </div>
}

view Totals(job: Job, standard: Standard) {
  <dl class="sum">
    <div>
      <dt>"Normal time " <small>"(added before rounding)"</small></dt>
      <dd>{format.per_piece(standard.normal)}</dd>
    </div>
    <div><dt>"Rest, at {job.allowance}%"</dt><dd>{format.per_piece(standard.rest)}</dd></div>
    <div><dt>"Standard time per piece"</dt><dd>{format.per_piece(standard.per_piece)}</dd></div>
  </dl>
}
