// What each worker has given to a study.
import ./crew { Worker }
import ./reading { Reading, WorkerId }
import ./standard { Standard, standard_of }
import ./study { Study }
import ./verdicts { judge }

// `alone` is the standard that the worker's own readings would give.
pub data Tally { worker: Worker, observed: Int, alone: Standard }

pub fn tallies_of(study: Study) -> List<Tally> {
  claim result.size == study.crew.workers.size
  claim every at, worker in study.crew.workers {
    identical(result[at].worker, worker)
      and result[at].observed == time_of(worker.id, study.tape.readings)
  }

  // The workers' times observed add up exactly to the study's.
  claim result.sum(it => it.observed) == study.tape.observed()

  proof each_time_is_one_workers(study.crew.workers, study.tape.readings)
  judged = judge(study)
  study.crew.workers.map(worker => {
    own = judged.filter(it => it.reading.worker == worker.id)
    Tally { worker, observed: own.sum(it => it.reading.time), alone: standard_of(study.job, own) }
  })
}

spec fn time_of(id: WorkerId, readings: [Reading]) -> Int {
  readings.sum(it => if it.worker == id { it.time } else { 0 })
}

proof fn each_time_is_one_workers(workers: [Worker], readings: [Reading]) {
  require every at, worker in workers {
    every earlier in 0..at { workers[earlier].id != worker.id }
  }

  claim workers.sum(worker => time_of(worker.id, readings))
    == readings.sum(it => if workers.any(worker => worker.id == it.worker) { it.time } else { 0 })

  if workers.size > 0 {
    each_time_is_one_workers(workers[..workers.size - 1], readings)
  }
}
