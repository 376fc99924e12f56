// The sum that gives the standard time, with the pace and the allowance that go into it.
import extra/data_table
import ./colors { Swatch }
import ./library { change_job }
import ./rules/crew { Crew, Worker }
import ./rules/format
import ./rules/job { Job, Task }
import ./rules/spread { spread_of }
import ./rules/standard { Share, Standard }
import ./tables { drawn, every_row, task_rows, words }

pub view BuildUp(job: Job, crew: Crew, standard: Standard) {
  live worker = crew.workers[0]
  live columns = [
    words("name", "Step or chore"),
    drawn("average", "Average"),
    drawn("pace", "× Pace"),
    drawn("pieces", "÷ Pieces"),
    drawn("per_piece", "= Per piece"),
  ]
  live table = data_table.table(task_rows(job), row => "{row.id}", @columns, every_row)

  <section class="card stack build-up">
    <h2>"From the watch to a fair time"</h2>
    <div class="sides">
      <Judgments job={job} worker={@worker}/>
      <div>
        <data_table.Table table={@table} label="Time per piece" empty="There are no steps yet.">
          view cell(row, field) {
            share = standard.shares.first_where(it => it.task.id == row.id) else return
            <ShareCell job={job} worker={@worker} share={share} field={field}/>
          }
        </data_table.Table>
        if standard.covers_every_step() { <Totals job={job} standard={standard}/> }
      </div>
    </div>
  </section>
}

view ShareCell(job: Job, worker: Worker, share: Share, field: Str) {
  match (field, spread_of(share.times)) {
    ("name", _) => <span>
      <Swatch job={job} activity={share.task.activity()}/>{share.task.name}
    </span>
    ("pace", _) => <OwnPace worker={worker} task={share.task}/>
    ("pieces", _) => "{job.pieces_served(share.task).with_commas()}"
    ("average", some(spread)) => "{format.average(spread.mean)}"
    ("per_piece", some(_)) => "{format.per_piece(share.per_piece)}"
    else => "–"
  }
}

view Judgments(job: Job, worker: Worker) {
  <div class="stack">
    <label>
      "Worker's pace"
      <span class="input short">
        <input
          aria-label="Worker's pace"
          inputmode="numeric"
          value={worker.pace}
          on.change={library.change(it => it.crew.set_pace(worker.id, value))}
        />
        <span>"%"</span>
      </span>
      <small>
        "100 is a pace that a trained worker can keep up all day. Rate a brisker worker higher. Any row can have its own."
      </small>
    </label>
    <label>
      "Allowance for rest"
      <span class="input short">
        <input
          aria-label="Allowance for rest"
          inputmode="numeric"
          value={job.allowance}
          on.change={change_job(it => it.allowance = value)}
        />
        <span>"%"</span>
      </span>
      <small>"Added to the normal time, for breaks and tiredness."</small>
    </label>
  </div>
}

view OwnPace(worker: Worker, task: Task) {
  <span class="input short own-pace">
    <input
      aria-label="Pace for {task.name}"
      inputmode="numeric"
      placeholder="{worker.pace}"
      value={worker.task_paces.get(task.id)}
      on.change={library.change(it => it.crew.set_task_pace(worker.id, task.id, value))}
    />
    <span>"%"</span>
  </span>
}

view Totals(job: Job, standard: Standard) {
  <dl class="sum">
    <div>
      <dt>"Normal time " <small>"(added before rounding)"</small></dt>
      <dd>{format.per_piece(standard.normal)}</dd>
    </div>
    <div><dt>"Rest, at {job.allowance}%"</dt><dd>{format.per_piece(standard.rest)}</dd></div>
    <div><dt>"Standard time per piece"</dt><dd>{format.per_piece(standard.per_piece)}</dd></div>
  </dl>
}
