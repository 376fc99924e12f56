// Where a job is split into its steps and chores.
import icons { Icon }
import extra/sortable { Sortable }
import widgets/toasts
import ./colors { Swatch }
import ./library { change_job }
import ./rules/job { Job, Pieces, Task }
import ./rules/study { Study }
import ./worker_form { WorkerForm }

// What has been typed for a new step, chore or worker, and not yet added.
pub data Draft { step: Text = "", chore: Text = "", once_per: Pieces? = none, worker: Text = "" }

pub fn Draft.left_over(self) -> Text? {
  if not @step.is_blank() { return @step }
  if not @chore.is_blank() { return @chore }
  if @worker.is_blank() { none } else { @worker }
}

pub view JobForm(study: Study, edit draft: Draft, on.done: PointerEvent) {
  fn finish(click: PointerEvent) {
    left_over = @draft.left_over() else return on.done(click)
    toasts.show("“{left_over}” hasn't been added yet. Add it or clear it.", kind: :warning)
  }

  <div class="stack">
    <section class="card pair">
      <label>
        "Name of the job"
        <input
          placeholder="Packing gift boxes"
          autofocus={study.job.tasks.is_empty()}
          value={study.name}
          on.input={library.change(it => it.name = value)}
        />
      </label>
      <label>
        "Pieces finished in each cycle"
        <input
          class="short"
          inputmode="numeric"
          value={study.job.pieces_per_cycle}
          on.change={change_job(job => job.pieces_per_cycle = value)}
        />
      </label>
    </section>
    <div class="pair">
      <Steps job={study.job} name={edit @draft.step}/>
      <Chores job={study.job} name={edit @draft.chore} once_per={edit @draft.once_per}/>
    </div>
    <RemovedTasks study={study}/>
    <WorkerForm study={study} name={edit @draft.worker}/>
    <div class="row">
      <button class="primary end" disabled={study.job.steps().is_empty()} on.click={finish(event)}>
        "Go to the stopwatch" <Icon name={icons.arrow_right}/>
      </button>
    </div>
  </div>
}

view Steps(job: Job, edit name: Text) {
  fn add() {
    if @name.is_blank() { return }
    change_job(it => it.add(@name.trim(), :step))
    @name = ""
  }

  <section class="card stack">
    <hgroup>
      <h2>"Steps"</h2>
      <p>
        "What's done in every cycle, in order. End each at a moment that you can see or hear, such as the tape gun being put down."
      </p>
    </hgroup>
    if not job.steps().is_empty() {
      <Sortable
        items={job.steps()}
        id={step => step.id}
        name={step => step.name}
        label="Steps"
        by_handle_only
        on.move={change_job(it => value.apply(edit it.tasks, task => task.id))}
      >
        view row(step) { <TaskFields job={job} task={step}/> }
      </Sortable>
    }
    <form class="task" on.submit={add()}>
      <input aria-label="New step" placeholder="Name a step" required value={edit @name}/>
      <button>"Add step"</button>
    </form>
  </section>
}

view Chores(job: Job, edit name: Text, edit once_per: Pieces?) {
  fn add() {
    pieces = @once_per else return
    if @name.is_blank() { return }
    change_job(it => it.add(@name.trim(), :chore(pieces)))
    (@name, @once_per) = ("", none)
    Window.focus("new-chore")
  }

  <section class="card stack">
    <hgroup>
      <h2>"Occasional chores"</h2>
      <p>
        "Work that comes up now and then, such as fetching cartons. A chore done once per 20 pieces adds a twentieth of its time to each piece."
      </p>
    </hgroup>
    for chore in job.chores() { <TaskFields job={job} task={chore}/> }
    <form class="task" on.submit={add()}>
      <input
        id="new-chore"
        aria-label="New chore"
        placeholder="Name a chore"
        required
        value={edit @name}
      />
      <span class="once-per">
        "once per"
        <input
          class="short"
          aria-label="Pieces per new chore"
          inputmode="numeric"
          placeholder="pieces"
          required
          value={edit @once_per}
        />
      </span>
      <button>"Add chore"</button>
    </form>
  </section>
}

// A task with no readings can just be added again, so it isn't listed.
view RemovedTasks(study: Study) {
  live removed = study.job.tasks.filter(
    task => task.is_removed and study.tape.readings.any(it => it.activity == task.activity())
  )

  if not @removed.is_empty() {
    <section class="card stack">
      <hgroup>
        <h2>"Removed from the job"</h2>
        <p>"These have readings, which will count again if you put them back."</p>
      </hgroup>
      for task in @removed {
        <div class="task">
          <button
            aria-label="Put back {task.name}"
            on.click={library.change_task(task.id, it => it.is_removed = false)}
          >
            "Put back"
          </button>
          <span>{task.name}</span>
        </div>
      }
    </section>
  }
}

view TaskFields(job: Job, task: Task) {
  fn rename(name: Str) {
    if not name.is_blank() { library.change_task(task.id, it => it.name = name.trim()) }
  }

  <div class="task">
    <Swatch job={job} activity={task.activity()}/>
    <input aria-label="Name of {task.name}" value={task.name} on.change={rename(value)}/>
    if task.kind is :chore(once_per) {
      <span class="once-per">
        "once per"
        <input
          class="short"
          aria-label="Pieces per {task.name}"
          inputmode="numeric"
          value={once_per}
          on.change={library.change_task(task.id, it => it.kind = :chore(value))}
        />
        "pieces"
      </span>
    }
    <button class="ghost icon" aria-label="Remove {task.name}" on.click={library.remove_task(task)}>
      <Icon name={icons.x}/>
    </button>
  </div>
}
