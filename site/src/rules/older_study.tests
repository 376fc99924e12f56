import ./findings { findings_of }
import ./samples { fetching, timed, with_paired_taps }
import ./study_file { read_study, write_study }

// Most tests read what today's code writes, and so wouldn't notice a field that's renamed.
test "a file that someone has already saved still opens" {
  text = [
    `{"name":"Mugs","created":"2027-01-08T09:00:00.000Z","job":{"tasks":[`,
    `{"id":1,"name":"Fold","kind":"step","pace":120,"is_removed":false},`,
    `{"id":2,"name":"Fetch","kind":{"chore":20},"is_removed":false}],`,
    `"pieces_per_cycle":1,"pace":100,"allowance":10,"precision":5,"counts_fumbles":true},`,
    `"tape":{"readings":[`,
    `{"activity":{"step":1},"cycle":1,"time":500,"ending":{"tap":[2,false]},"mark":"fumble"},`,
    `{"activity":{"chore":2},"cycle":1,"time":2000,"ending":{"tap":[0,false]},"mark":"clean"},`,
    `{"activity":{"step":1},"cycle":2,"time":100,"ending":"stopped","mark":"left_out"},`,
    `{"activity":"interruption","cycle":2,"time":400,"ending":"stopped","mark":"clean"}],`,
    `"observed_before_start":0,"started_at":5000,"last_key_at":8000},`,
    `"order":{"pieces":5000,"hourly_rate":18.50}}`,
  ].join("")
  expect read_study(text).map(it => Int(findings_of(it).standard.per_piece)) == 7_700_000

  expect read_study(text.replace(`"mark"`, `"worker":2,"mark"`)) is none

  var study = read_study(text) else panic("it has just opened")
  [worker] = copy study.crew.workers else panic("an older study has one worker")
  expect worker.name == "Worker 1" and not worker.is_left_out
  expect worker.pace_for(:step(1)) == 120 and worker.pace_for(:chore(2)) == 100

  study.tape.set_missed_start(1, true)
  expect findings_of(study).judged.map(it => it.verdict)
    == [:missed_tap, :missed_tap, :unfinished, :interruption]
  expect read_study(write_study(study)) == study
}

test "in a study from before taps went together, each is still marked by itself" {
  text = write_study(with_paired_taps()).replace(`,"goes_with":0`, "")
  var study = read_study(text) else panic("an older study opens")
  is_start = each(true, false)
  if is_start { study.tape.set_missed_start(2, true) } else { study.tape.set_missed_end(0, true) }
  missed = findings_of(study).judged.filter(it => it.verdict is :missed_tap)
  expect missed.map(it => Int(it.position)) == if is_start { [1, 2] } else { [0, 1] }
}

test "a trip that was saved as two readings of its chore opens as two" {
  var study = timed([(3s, :interruption), (10s, :chore(fetching)), (30s, :tap), (5s, :stop)])
  study.tape.set_chore(1, fetching)
  expect read_study(write_study(study)) == study and study.tape.readings.size == 3
}
