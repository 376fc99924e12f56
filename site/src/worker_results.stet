// Each worker's part in the standard, with their ratings.
import extra/data_table
import ./build_up { share_figure }
import ./colors { Swatch }
import ./pace_fields { TaskPace, WorkerPace, pace_hint }
import ./rules/format
import ./rules/job { Job }
import ./rules/normal_cycle { normal_cycle_of }
import ./rules/tallies { Tally }
import ./tables { drawn, every_row, task_rows, words }

pub view WorkerResults(job: Job, tally: Tally, has_hint: Bool) {
  live worker = tally.worker
  live columns = [
    words("name", "Step or chore"),
    drawn("count", "Counted"),
    drawn("average", "Average"),
    drawn("pace", "× Pace"),
    drawn("normal", "= Normal time"),
  ]
  live table = data_table.table(task_rows(job), row => "{row.id}", @columns, every_row)

  <section class="card stack tally" aria-label="{@worker.name}'s results">
    <div class="row">
      <h2 class="wrap">{@worker.name}</h2>
      if @worker.is_left_out { <span class="badge danger">"Left out"</span> }
    </div>
    <div class="sides">
      <div class="stack">
        <label>
          "Pace"
          <WorkerPace worker={@worker} label="{@worker.name}'s pace"/>
          if has_hint { <small>{pace_hint}</small> }
        </label>
        <dl>
          <div><dt>"Time observed"</dt><dd>"{format.seconds(tally.observed)} s"</dd></div>
          if normal_cycle_of(tally) is some(cycle) {
            <div><dt>"Normal cycle"</dt><dd>{format.normal(cycle.time())}</dd></div>
          }
        </dl>
      </div>
      <data_table.Table
        table={@table}
        label="{@worker.name}'s times"
        empty="There are no steps yet."
      >
        view cell(row, field) {
          share = tally.alone.shares.first_where(it => it.task.id == row.id) else return
          match field {
            "name" => <span><Swatch job={job} activity={share.task.activity()}/>{row.name}</span>
            "pace" => <TaskPace
              worker={@worker}
              task={share.task}
              label="{@worker.name}'s pace for {row.name}"
            />
            else => "{share_figure(share, field) else "–"}"
          }
        }
      </data_table.Table>
    </div>
  </section>
}
