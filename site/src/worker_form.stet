// Where the workers are added, renamed, left out and removed.
import icons { Icon }
import ./library
import ./rules/crew { Refusal, Worker }
import ./rules/reading { most_workers }
import ./rules/study { Study }

pub view WorkerForm(study: Study, edit name: Text) {
  var refusal: Refusal? = none

  fn add() {
    @refusal = library.change_names(crew => crew.add(@name))
    if @refusal is none { @name = "" }
  }

  fn remove(worker: Worker) {
    library.remove_worker(worker.id)
    @refusal = none
  }

  <section class="card stack workers">
    <hgroup>
      <h2>"Workers"</h2>
      <p>
        "The people that you watch. Rate each one's pace under Results, and leave out anyone whose readings shouldn't count, such as a trainee."
      </p>
    </hgroup>
    for worker in study.crew.workers {
      <WorkerFields
        worker={worker}
        can_remove={study.can_remove_worker(worker.id)}
        on.remove={remove(worker)}
      />
    }
    <form class="worker" on.submit={add()}>
      <input
        aria-label="New worker"
        placeholder="Name a worker"
        value={edit @name}
        on.input={@refusal = none}
      />
      <button>"Add worker"</button>
      <Reason refusal={@refusal}/>
    </form>
  </section>
}

view WorkerFields(worker: Worker, can_remove: Bool, on.remove) {
  var refusal: Refusal? = none

  <div class="worker">
    <input
      aria-label="Name of {worker.name}"
      value={worker.name}
      on.change={@refusal = library.change_names(crew => crew.rename(worker.id, value))}
    />
    <label>
      <input
        type="checkbox"
        aria-label="Leave out {worker.name}"
        checked={worker.is_left_out}
        on.change={library.change(it => it.crew.set_left_out(worker.id, checked))}
      />
      "Leave out"
    </label>
    <button
      class="ghost icon"
      aria-label="Remove {worker.name}"
      disabled={not can_remove}
      on.click={on.remove()}
    >
      <Icon name={icons.x}/>
    </button>
    <Reason refusal={@refusal}/>
  </div>
}

view Reason(refusal: Refusal?) {
  reason = refusal else return

  <p class="danger" role="alert">
    match reason {
      :blank_name => "A worker needs a name."
      :name_taken => "Another worker has that name."
      :too_many => "A study can have up to {most_workers} workers."
    }
  </p>
}
