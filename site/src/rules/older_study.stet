// A study as it was saved before it had workers, when its ratings were part of its job.
import json { Json }
import ./crew { Crew, Pace }
import ./job { Allowance, Job, Kind, Pieces, Precision, Task }
import ./order { Order }
import ./reading { first_worker }
import ./tape { Tape }

pub data StudyV1 {
  name: Text = "",
  created: Moment,
  job: JobV1 = JobV1 {},
  tape: Tape = Tape(),
  order: Order = Order {},
} where tape.readings.all(reading => reading.worker == first_worker)

pub StudyV1 is Json

pub data TaskV1 {
  key id: Int,
  name: Text,
  kind: Kind,
  pace: Pace? = none,
  is_removed: Bool = false,
}

pub data JobV1 {
  tasks: List<TaskV1> = [],
  pieces_per_cycle: Pieces = 1,
  pace: Pace = 100,
  allowance: Allowance = 15,
  precision: Precision = 5,
  counts_fumbles: Bool = false,
}

pub JobV1 is Json

pub fn JobV1.without_ratings(self) -> Job {
  Job {
    tasks: @tasks.map(it => Task {
      id: it.id,
      name: it.name,
      kind: it.kind,
      is_removed: it.is_removed,
    }),
    pieces_per_cycle: @pieces_per_cycle,
    allowance: @allowance,
    precision: @precision,
    counts_fumbles: @counts_fumbles,
  }
}

pub fn JobV1.crew(self) -> Crew {
  var task_paces = Map<Int, Pace>()
  for task in @tasks {
    if task.pace is some(own) { task_paces[task.id] = own }
  }

  Crew(@pace, task_paces)
}
