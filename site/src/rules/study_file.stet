// A study as a file, to keep or to open on another device.
import json
import ./study { Study }

// The file's watch is stopped at its last key, or it would time the days until the file is opened.
pub fn write_study(take study: Study) -> Text {
  study.press(:stop, study.tape.last_key_at)
  json.encode(study)
}

// Decoding refuses a field that a study doesn't have, and a tape that breaks its claims, such as
// one whose times don't add up.
pub fn read_study(text: Str) -> Study? {
  // Two tasks with one id would put the same readings into the standard twice.
  claim if result is some(opened) {
    every at, task in opened.job.tasks {
      every earlier in 0..at { opened.job.tasks[earlier].id != task.id }
    }
  }

  study = json.decode_saved<Study>(text) catch _ { return none }
  ids = study.job.tasks.map(it => it.id)
  if Set.of(ids).size != ids.size { return none }

  // The page counts ids and cycles up from 1, and a far larger one would leave no room for the
  // next.
  readings = study.tape.readings
  if ids.any(it => it > ids.size) or readings.any(it => it.cycle > readings.size) { return none }
  study
}
