// The runs, each of which can be given to another worker once it has stopped.
import fields
import extra/data_table
import ./library
import ./rules/format
import ./rules/study { Study }
import ./rules/tape { Run, runs_of }
import ./tables { drawn, words }
import ./worker_menu { WorkerMenu }

data RunRow { at: Int, name: Text }
RunRow is fields.Fields

pub view RunList(study: Study) {
  live runs = runs_of(study.tape)
  live rows = List.filled_by(@runs.size, at => RunRow { at, name: "Run {at + 1}" })
  live columns = [
    words("name", "Run"),
    drawn("cycles", "Cycles"),
    drawn("time", "Time"),
    drawn("worker", "Worker", numeric: false),
  ]
  live table = data_table.table(@rows, row => row.name, @columns)

  if @runs.is_empty() { return }

  <div class="card stack runs">
    <hgroup>
      <h2>"Runs"</h2>
      <p>
        "A run lasts from a Start to its Stop. Once it has stopped, you can give it to another worker."
      </p>
    </hgroup>
    <data_table.Table table={@table} label="Runs">
      view cell(row, field) {
        run = @runs.get(row.at) else return
        match field {
          "cycles" => "{cycles_text(run)}"
          "time" => "{format.seconds(run.time)} s"
          "worker" => <WorkerMenu
            crew={study.crew}
            chosen={run.worker}
            purpose="Worker of run {row.at + 1}"
            disabled={run.is_under_way or not study.crew.has_several()}
            on.pick={library.record(it => it.tape.give_run(run.first, value))}
          />
          else => <span>
            {row.name} if run.is_under_way { ", under way" }
          </span>
        }
      }
    </data_table.Table>
    if @runs.size > data_table.Query {}.page_size {
      <data_table.Footer table={@table} label="Pages of runs"/>
    }
  </div>
}

fn cycles_text(run: Run) -> Text {
  if run.first_cycle == run.last_cycle {
    "{run.first_cycle}"
  } else {
    "{run.first_cycle}–{run.last_cycle}"
  }
}
