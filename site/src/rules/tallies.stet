// What each worker has given to a study.
import ./crew { Worker }
import ./standard { Standard, standard_of }
import ./study { Study }
import ./verdicts { judge }

// `alone` is the standard that the worker's own readings would give.
pub data Tally { worker: Worker, observed: Int, alone: Standard }

pub fn tallies_of(study: Study) -> List<Tally> {
  claim result.size == study.crew.workers.size
  claim every at, worker in study.crew.workers {
    identical(result[at].worker, worker)
      and result[at].observed
        == study.tape.readings.sum(it => if it.worker == worker.id { it.time } else { 0 })
  }

  // The workers' times observed add up exactly to the study's.
  claim result.sum(it => it.observed) == study.tape.observed()

  judged = judge(study)
  study.crew.workers.map(worker => {
    own = judged.filter(it => it.reading.worker == worker.id)
    Tally { worker, observed: own.sum(it => it.reading.time), alone: standard_of(study.job, own) }
  })
}
