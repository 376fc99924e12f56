// Where the time observed went: cycle by cycle, and in all.
import ./colors { Swatch, color_of }
import ./rules/format
import ./rules/job { Job }
import ./rules/study { Study }
import ./rules/verdicts { Judged, ledger_of }

data Cycle { key number: Size, readings: List<Judged> }

fn Cycle.time(self) -> Int { @readings.sum(it => it.reading.time) }

// A cycle's steps are put before its chores and interruptions, so that the rows line up.
fn cycles_of(judged: [Judged]) -> List<Cycle> {
  var by_number = Map<Size, List<Judged>>()
  for it in judged {
    if it.reading.time > 0 { by_number.get_or_insert(it.reading.cycle, []).push(it) }
  }

  by_number.map((number, readings) => Cycle {
    number,
    readings: readings.sorted_by(it => not it.reading.is_step()),
  })
}

// The time that fills a row. A cycle with a lunch break in it runs off the end, since making room
// for it would squeeze all the others to nothing.
fn scale_for(cycles: [Cycle]) -> Int {
  times = cycles.map(it => it.time()).sorted()
  longest = times.last() else return 0
  min(longest, 3 * times[times.size / 2])
}

pub view Cycles(job: Job, judged: [Judged]) {
  live cycles = cycles_of(judged)
  live scale = scale_for(@cycles)

  <section class="card stack">
    <h2>"Cycle by cycle"</h2>
    <ol class="cycles">
      for cycle in @cycles {
        <li>
          <span>{cycle.number}</span>
          <span class="lane" class.runs-off={cycle.time() > @scale}>
            for it in cycle.readings { <Block job={job} judged={it} scale={@scale}/> }
          </span>
          <span class="total">"{format.seconds(cycle.time())} s"</span>
        </li>
      }
    </ol>
    <ul class="legend">
      for step in job.steps() {
        <li><Swatch job={job} activity={step.activity()}/>{step.name}</li>
      }
      <li><span class="swatch color-chore"></span>"Chores"</li>
      <li><span class="swatch color-none"></span>"Interruptions"</li>
      <li><span class="swatch color-none hatched"></span>"Excluded"</li>
    </ul>
  </section>
}

view Block(job: Job, judged: Judged, scale: Int) {
  reading = judged.reading

  <span
    class={color_of(job, reading.activity)}
    class.hatched={judged.verdict is not :counted | :interruption}
    style.width="{100.0 * F64(reading.time) / F64(scale)}%"
    data-tip="{job.name_of(reading.activity)}: {format.seconds(reading.time)} s · {judged.verdict.label}"
  ></span>
}

data Entry { key label: Text, look: Literal, time: Int }

pub view TimeObserved(study: Study) {
  live ledger = ledger_of(study)
  live entries = [
    Entry { label: "Steps that count", look: "color-1", time: @ledger.steps },
    Entry { label: "Chores that count", look: "color-chore", time: @ledger.chores },
    Entry {
      label: "Excluded or unfinished",
      look: "color-none hatched",
      time: @ledger.not_counted,
    },
    Entry { label: "Interruptions", look: "color-none", time: @ledger.interruptions },
  ]

  <section class="card stack ledger">
    <hgroup>
      <h2>"Every second accounted for"</h2>
      <p>"The readings add up exactly to the time that the watch ran, up to the last key."</p>
    </hgroup>
    <div class="bar" aria-hidden="true">
      for entry in @entries {
        <span class={entry.look} style.flex-grow={entry.time}></span>
      }
    </div>
    <dl class="sum">
      for entry in @entries {
        <div>
          <dt><span class="swatch {entry.look}"></span>{entry.label}</dt>
          <dd>"{format.seconds(entry.time)} s"</dd>
        </div>
      }
      <div>
        <dt>"Time observed ({format.clock(study.tape.observed())})"</dt>
        <dd>"{format.seconds(study.tape.observed())} s"</dd>
      </div>
    </dl>
  </section>
}
