// The fields in which a worker is rated.
import ./library
import ./percent_field { PercentField }
import ./rules/crew { Worker }
import ./rules/job { Task }

pub const pace_hint = "100 is a pace that a trained worker can keep up all day. Rate a brisker worker higher. Any row can have its own."

pub view WorkerPace(worker: Worker, label: Str) {
  <PercentField
    aria-label={label}
    value={worker.pace}
    on.change={library.change(it => it.crew.set_pace(worker.id, value))}
  />
}

pub view TaskPace(worker: Worker, task: Task, label: Str) {
  <PercentField
    aria-label={label}
    is_in_table
    placeholder="{worker.pace}"
    value={worker.task_paces.get(task.id)}
    on.change={library.change(it => it.crew.set_task_pace(worker.id, task.id, value))}
  />
}
