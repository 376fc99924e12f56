// Each worker's part in the standard, with their ratings.
import ./pace_fields { TaskPace, WorkerPace, pace_hint }
import ./rules/format
import ./rules/job { Job }
import ./rules/normal_cycle { normal_cycle_of }
import ./rules/tallies { Tally }
import ./tables { drawn }
import ./task_table { TaskTable, average_text, normal_average_text }

pub view WorkerResults(job: Job, tally: Tally, has_hint: Bool) {
  live worker = tally.worker
  live columns = [
    drawn("count", "Counted"),
    drawn("average", "Average"),
    drawn("pace", "× Pace"),
    drawn("normal", "= Normal time"),
  ]

  <section class="card stack tally" aria-label="{@worker.name}'s results">
    <div class="row">
      <h2 class="wrap">{@worker.name}</h2>
      if @worker.is_left_out { <span class="badge danger">"Left out"</span> }
    </div>
    <div class="sides">
      <div class="stack">
        <label>
          "Pace"
          <WorkerPace worker={@worker} label="{@worker.name}'s pace"/>
          if has_hint { <small>{pace_hint}</small> }
        </label>
        <dl>
          <div><dt>"Time observed"</dt><dd>"{format.seconds(tally.observed)} s"</dd></div>
          if normal_cycle_of(tally) is some(cycle) {
            <div><dt>"Normal cycle"</dt><dd>{format.normal(cycle.time())}</dd></div>
          }
        </dl>
      </div>
      <TaskTable
        job={job}
        label="{@worker.name}'s times"
        items={tally.alone.shares}
        task_of={it => it.task}
        columns={@columns}
      >
        view cell(share, field) {
          match field {
            "count" => "{share.times.size}"
            "average" => "{average_text(share)}"
            "pace" => <TaskPace
              worker={@worker}
              task={share.task}
              label="{@worker.name}'s pace for {share.task.name}"
            />
            else => "{normal_average_text(share)}"
          }
        }
      </TaskTable>
    </div>
  </section>
}
