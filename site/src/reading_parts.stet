// A reading's verdict and its corrections, and the list of the latest readings beside the watch.
import icons { Icon }
import widgets/menus
import ./colors { Swatch }
import ./library
import ./rules/findings { Findings }
import ./rules/format
import ./rules/reading { Mark }
import ./rules/study { Study }
import ./rules/verdicts { Judged }

const latest_shown = 6

pub view LatestReadings(study: Study, findings: Findings) {
  live finished = findings.judged.filter(it => not it.reading.is_open())
  live latest = @finished[max(0, @finished.size - latest_shown)..].reversed()

  <section class="card latest">
    <h2>"Latest readings"</h2>
    if @latest.is_empty() { <p class="muted">"Each step appears here as you end it."</p> }
    <ul>
      for it in @latest {
        <li>
          <span class="name">
            <Swatch job={study.job} activity={it.reading.activity}/>
            {study.job.name_of(it.reading.activity)}
          </span>
          <VerdictBadge judged={it} is_unusual={findings.is_unusual(it)}/>
          <b>"{format.seconds(it.reading.time)} s"</b>
          <Corrections study={study} judged={it}/>
        </li>
      }
    </ul>
  </section>
}

pub view VerdictBadge(judged: Judged, is_unusual: Bool) {
  <span
    class="badge"
    class.warning={is_unusual}
    class.danger={judged.verdict is :missed_tap | :fumble | :left_out | :worker_left_out}
  >
    {judged.status(is_unusual)}
  </span>
}

pub view Corrections(study: Study, judged: Judged) {
  live reading = judged.reading

  fn mark_reading(mark: Mark) {
    library.record(it => it.tape.mark_reading(judged.position, mark))
  }

  fn set_missed_end(is_missed: Bool) {
    library.record(it => it.tape.set_missed_end(judged.position, is_missed))
  }

  fn set_missed_start(is_missed: Bool) {
    library.record(it => it.tape.set_missed_start(judged.position, is_missed))
  }

  fn call_it_a_chore(id: Int) {
    library.record(it => it.call_it_a_chore(judged.position, id))
  }

  <menus.Menu
    class="ghost icon small"
    aria-label="Correct {study.job.name_of(@reading.activity)} in cycle {@reading.cycle}"
  >
    view label() { <Icon name={icons.ellipsis}/> }
    if study.tape.start_of(judged.position) is some(tap) {
      <menus.MenuItem on.click={set_missed_start(not tap.is_missed)}>
        if tap.is_missed {
          "The tap at its start was on time"
        } else {
          "I missed the tap at its start"
        }
      </menus.MenuItem>
    }
    if @reading.ending is :tap(_, is_missed) {
      <menus.MenuItem on.click={set_missed_end(not is_missed)}>
        if is_missed { "The tap at its end was on time" } else { "I missed the tap at its end" }
      </menus.MenuItem>
    }
    for mark in Mark.all if mark != @reading.mark and not @reading.is_interruption() {
      <menus.MenuItem on.click={mark_reading(mark)}>{mark_label(mark)}</menus.MenuItem>
    }
    for chore in study.chores_for(judged.position) {
      <menus.MenuItem on.click={call_it_a_chore(chore.id)}>
        <span class="choice">"It was a chore: {chore.name}"</span>
      </menus.MenuItem>
    }
  </menus.Menu>
}

table mark_label(mark: Mark) -> Str {
  :clean    => "It was ordinary work"
  :fumble   => "It was a fumble"
  :left_out => "Leave it out"
}
