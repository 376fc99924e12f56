// The crew is the workers in a study, with their ratings, and the one who's being watched.
import json { Json }
import unicode
import ./reading { Activity, WorkerId, first_worker, most_workers }

// A percentage of the pace that a trained worker can keep up all day.
pub type Pace = Int where 10 <= it <= 200, "Give a pace from 10 to 200, where 100 is normal."

// `task_paces` goes by the task's id, and any other task is done at `pace`.
pub data Worker {
  key id: WorkerId,
  name: Text,
  pace: Pace = 100,
  task_paces: Map<Int, Pace> = Map(),
  is_left_out: Bool = false,
}

pub fn Worker.pace_for(self, activity: Activity) -> Pace {
  task = activity.task_id() else return @pace
  @task_paces.get(task) else @pace
}

pub type Crew { pub readonly workers: List<Worker>, pub readonly watched: WorkerId }
  where workers.size <= most_workers and have_their_own_names(workers)
  claim @workers.any(it => it.id == @watched)
  claim every worker in @workers { not unicode.trim(worker.name).is_empty() }
  claim every at, worker in @workers {
    every earlier in 0..at { @workers[earlier].id != worker.id }
  }

pub Crew is Json

fn have_their_own_names(workers: [Worker]) -> Bool {
  workers.size < 2 or Set.of(workers.map(it => unicode.name_key(it.name))).size == workers.size
}

pub fn Crew.new(pace: Pace = 100, take task_paces: Map<Int, Pace> = Map()) -> Crew {
  worker = Worker { id: first_worker, name: "Worker 1", pace, task_paces }
  Crew { workers: [worker], watched: first_worker }
}

pub fn Crew.has_several(self) -> Bool { @workers.size > 1 }

pub fn Crew.has(self, id: WorkerId) -> Bool { @workers.any(it => it.id == id) }

pub fn Crew.worker(self, id: WorkerId) -> read Worker { @workers[@position_of(id)] }

fn Crew.position_of(self, id: WorkerId) -> Size {
  @workers.find_where(it => it.id == id) else panic("a study has each worker that it names")
}

pub type Refusal = blank_name | name_taken | too_many

pub fn Crew.add(edit self, typed: Str) {
  claim succeeds == (old @workers.size < 9 and is_free_name(old @workers, typed, none))
  claim if fails { identical(self, old self) }
  claim @watched == old @watched
  claim if succeeds {
    @workers.last() is some(added)
      and @workers.size == old @workers.size + 1
      and identical(@workers[..old @workers.size], old @workers[..])
      and added.name == unicode.trim(typed)
      and added.pace == 100
      and added.task_paces.is_empty()
      and not added.is_left_out
  }

  if @workers.size == most_workers { fail Refusal.too_many }
  name = @free_name(typed, none)

  // A removed worker had no readings, so their id can be used again.
  var id = first_worker
  while @has(id) { id += 1 }

  @workers.push(Worker { id, name })
}

pub fn Crew.rename(edit self, id: WorkerId, typed: Str) {
  claim succeeds == is_free_name(old @workers, typed, id)
  claim if fails { identical(self, old self) } else { @worker(id).name == unicode.trim(typed) }

  name = @free_name(typed, id)
  @workers[@position_of(id)].name = name
}

spec fn is_free_name(workers: [Worker], typed: Str, owner: WorkerId?) -> Bool {
  name = unicode.trim(typed)
  name != "" and every it in workers {
    it.id == owner or unicode.name_key(it.name) != unicode.name_key(name)
  }
}

// `owner` is the worker who's being renamed, and may keep their name in other capitals.
fn Crew.free_name(self, typed: Str, owner: WorkerId?) -> Text {
  name = unicode.trim(typed)
  if name.is_empty() { fail Refusal.blank_name }
  key = unicode.name_key(name)
  if @workers.any(it => it.id != owner and unicode.name_key(it.name) == key) {
    fail Refusal.name_taken
  }

  name
}

pub fn Crew.remove(edit self, id: WorkerId) {
  require @has_several()
  claim @workers.size == old @workers.size - 1 and not @has(id)
  claim every it in old @workers { it.id == id or @workers.any(kept => identical(kept, it)) }
  claim @watched == if old @watched == id { @workers[0].id } else { old @watched }

  _ = @workers.remove(@position_of(id))
  if @watched == id { @watched = @workers[0].id }
}

pub fn Crew.watch(edit self, id: WorkerId) {
  require @has(id)

  @watched = id
}

pub fn Crew.set_pace(edit self, id: WorkerId, pace: Pace) { @workers[@position_of(id)].pace = pace }

pub fn Crew.set_task_pace(edit self, id: WorkerId, task: Int, pace: Pace?) {
  edit paces = @workers[@position_of(id)].task_paces
  if pace is some(own) { paces[task] = own } else { _ = paces.swap_remove(task) }
}

pub fn Crew.set_left_out(edit self, id: WorkerId, is_left_out: Bool) {
  @workers[@position_of(id)].is_left_out = is_left_out
}

// A rating belongs to the work that was watched, so another study of the job starts with none.
pub fn Crew.unrated(self) -> Crew {
  claim result.watched == @watched and result.workers.size == @workers.size
  claim every at, it in result.workers {
    it.id == @workers[at].id
      and it.name == @workers[at].name
      and it.pace == 100
      and it.task_paces.is_empty()
      and not it.is_left_out
  }

  Crew { ..self, workers: @workers.map(it => Worker { id: it.id, name: it.name }) }
}
