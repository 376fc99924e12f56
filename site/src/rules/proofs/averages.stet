// An average has every reading that counts, and none that's beside a missed tap.
import ../findings { Findings, findings_of }
import ../reading { Centis }
import ../standard { Share, times_that_count }
import ../study { Study }
import ../verdicts { judge }

// Every time in an average is that of a whole reading, with a true tap at each end.
pub proof fn no_average_has_a_missed_tap(study: Study, share: Share, time: Centis) {
  spec all = study.tape.readings

  require findings_of(study).standard.shares.has(share) and share.times.has(time)

  claim any at, it in all {
    it.activity.task_id() == share.task.id
      and it.time == time
      and it.ending is :tap(_, false)
      and it.break_in?.is_missed != true
      and every other in all {
        other.ending != :tap(at, true)
          and (other.break_in?.from != at or other.break_in?.is_missed == false)
      }
  }

  // The reading that the time came from is the one that the claim asks for.
  spec judged = judge(study)
  prove share.times == times_that_count(share.task, judged)
  spec source = judged.find_where(
    it => it.verdict == :counted
      and it.reading.activity == share.task.activity()
      and it.reading.time == time
  )
  prove source is not none
}

// A reading that the table and the ledger call counted is in an average.
pub proof fn every_counted_reading_is_averaged(study: Study, findings: Findings, at: Size) {
  spec all = study.tape.readings
  spec shares = findings.standard.shares

  require findings_of(study) returns _ and identical(findings_of(study), findings)
  require at < all.size and findings.judged[at].verdict == :counted

  claim any share in shares {
    share.task.activity() == all[at].activity and share.times.has(all[at].time)
  }

  // The shares are in the order of the job's tasks, so this finds the reading's own.
  spec tasks = study.job.steps() + study.job.chores()
  spec row = tasks.find_where(it => it.activity() == all[at].activity)
  if row is some(index) {
    prove shares.map(it => it.task)[index] == tasks[index]
    prove shares[index].task.activity() == all[at].activity
  }
}
