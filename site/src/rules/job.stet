// A job is the work that's being studied: its steps, its chores, and how its time is judged.
import json { Json }
import ./reading { Activity }

pub type Allowance = Int where 0 <= it <= 100, "Give a whole percentage from 0 to 100."
pub type Precision = Int where 1 <= it <= 50, "Give a whole percentage from 1 to 50."
pub type Pieces = Int where 1 <= it <= 10_000_000, "Give a whole number from 1 to 10,000,000."

// A step is done in every cycle, and a chore once for so many pieces.
pub type Kind = step | chore(once_per: Pieces)

// A task that's removed stays in the list, so that its readings still have a name.
pub data Task { key id: Int, name: Text, kind: Kind, is_removed: Bool = false }

pub fn Task.is_step(self) -> Bool { @kind is :step }

pub fn Task.activity(self) -> Activity {
  if @is_step() { :step(@id) } else { :chore(@id) }
}

// `precision` is how close each average has to be before it's trusted.
pub data Job {
  tasks: List<Task> = [],
  pieces_per_cycle: Pieces = 1,
  allowance: Allowance = 15,
  precision: Precision = 5,
  counts_fumbles: Bool = false,
}

pub Job is Json

pub fn Job.steps(self) -> List<Task> {
  claim result == @tasks.filter(it => it.kind is :step and not it.is_removed)

  @tasks.filter(it => it.is_step() and not it.is_removed)
}

pub fn Job.chores(self) -> List<Task> {
  claim result == @tasks.filter(it => it.kind is :chore(_) and not it.is_removed)

  @tasks.filter(it => not it.is_step() and not it.is_removed)
}

pub fn Job.task(self, id: Int) -> Task? { @tasks.first_where(it => it.id == id) }

pub fn Job.includes(self, activity: Activity) -> Bool {
  @tasks.any(it => it.activity() == activity and not it.is_removed)
}

pub fn Job.name_of(self, activity: Activity) -> Text {
  id = activity.task_id() else return "Interruption"
  @task(id)?.name else "Unknown task"
}

// How many pieces share the time of doing a task once.
pub fn Job.pieces_served(self, task: Task) -> Pieces {
  match task.kind {
    :step => @pieces_per_cycle
    :chore(once_per) => once_per
  }
}

// Returns the step that follows another, or none at the end of the cycle.
pub fn Job.step_after(self, id: Int) -> Task? {
  claim match @tasks.find_where(it => it.id == id) {
    some(from) =>
      result == @tasks[from + 1..].filter(it => it.kind is :step and not it.is_removed).first()
    none => result is none
  }

  at = try @tasks.find_where(it => it.id == id)
  @tasks[at + 1..].first_where(it => it.is_step() and not it.is_removed)
}

pub fn Job.add(edit self, name: Str, kind: Kind) {
  // A new task never has the id of another, even a removed one, whose readings it would take over.
  claim @tasks.last() is some(added)
    and @tasks == old @tasks + [Task { id: added.id, name, kind }]
    and every other in old @tasks { other.id != added.id }

  id = (@tasks.map(it => it.id).max() else 0) + 1
  @tasks.push(Task { id, name, kind })
}

pub fn Job.change_task(edit self, id: Int, change: fn(edit Task)) {
  if edit @tasks.first_where(it => it.id == id) is some(task) { change(edit task) }
}
