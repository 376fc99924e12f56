// The fields in which a worker is rated.
import ./library
import ./rules/crew { Worker }
import ./rules/job { Task }

pub const pace_hint = "100 is a pace that a trained worker can keep up all day. Rate a brisker worker higher. Any row can have its own."

pub view WorkerPace(worker: Worker, label: Str) {
  <span class="input short">
    <input
      aria-label={label}
      inputmode="numeric"
      value={worker.pace}
      on.change={library.change(it => it.crew.set_pace(worker.id, value))}
    />
    <span>"%"</span>
  </span>
}

pub view TaskPace(worker: Worker, task: Task, label: Str) {
  <span class="input short own-pace">
    <input
      aria-label={label}
      inputmode="numeric"
      placeholder="{worker.pace}"
      value={worker.task_paces.get(task.id)}
      on.change={library.change(it => it.crew.set_task_pace(worker.id, task.id, value))}
    />
    <span>"%"</span>
  </span>
}
