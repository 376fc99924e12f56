// The frame round an open study, which also hears the stopwatch's keys.
import browser
import icons { Icon }
import widgets/shortcuts
import widgets/tabs
import ./job_form { Draft, JobForm }
import ./progress { Advice, Meters, RatingWarning }
import ./reading_parts { LatestReadings }
import ./readings { Readings }
import ./results { Results }
import ./rules/findings { Findings, findings_of }
import ./rules/study { Study }
import ./rules/tallies { tallies_of }
import ./stopwatch { KeyGuide, Stopwatch }
import ./study_menu { StudyMenu }
import ./watch

table Part  | label: Str {
  job       | "Job"
  stopwatch | "Stopwatch"
  results   | "Results"
  readings  | "Readings"
}

fn part_to_open(study: Study) -> Part {
  if study.tape.is_running() { return :stopwatch }
  if study.tape.readings.is_empty() { :job } else { :results }
}

// An open menu keeps letters to itself, but lets Space through, which should pick its item.
fn is_in_menu(key: KeyEvent) -> Bool {
  target = browser.event_of(key.handle)?.target?.as<Element>() else return false
  target.closest("[role=menu]") is not none
}

pub view Workspace(study: Study) {
  var part = part_to_open(study)
  var draft = Draft {}
  var listener = shortcuts.Listener()
  var is_watch_key_down = false
  live findings = findings_of(study)

  fn hear(key: KeyEvent) {
    if @part != :stopwatch or is_in_menu(key) { return }
    control = @listener.press(watch.as_meant(key), watch.commands_for(study)) else return
    @is_watch_key_down = true

    // A key that's held down would otherwise race through the steps.
    if not key.repeat { watch.run(control) }
  }

  // Some browsers click the focused button when Space comes up, which would be a second tap.
  fn hear_release(key: KeyEvent) {
    if replace(edit @is_watch_key_down, false) { key.prevent_default() }
  }

  action print_results() {
    skip if running

    @part = :results
    await next_draw()
    Window.print()
  }

  <main class="page" on.keydown={hear(event)} on.keyup={hear_release(event)}>
    <title>"{study.title()} · Work Cycle Stopwatch"</title>
    <header>
      <a class="button ghost icon" href="?" aria-label="All studies">
        <Icon name={icons.arrow_left}/>
      </a>
      <h1>{study.title()}</h1>
      <StudyMenu study={study} on.print={print_results()}/>
    </header>
    <tabs.Tabs
      id="parts"
      aria-label="Parts of the study"
      items={Part.all}
      selected={@part}
      on.select={@part = value}
    >
      view label(item) { {item.label} }
    </tabs.Tabs>
    if @part != :stopwatch and study.in_hand() is some(reading) {
      <p class="alert warning">
        <span>
          "The watch is still timing “{study.job.name_of(reading.activity)}”. Its keys work under Stopwatch."
        </span>
      </p>
    }
    if @part != :job and @draft.left_over() is some(name) {
      <p class="alert warning">"“{name}” is typed under Job, but hasn't been added yet."</p>
    }
    <tabs.Panel id="parts" class="stack">
      match @part {
        :job => <JobForm study={study} draft={edit @draft} on.done={@part = :stopwatch}/>
        :stopwatch => <Timing study={study} findings={@findings}/>
        :results => <Results study={study} findings={@findings}/>
        :readings => <Readings study={study} findings={@findings}/>
      }
    </tabs.Panel>
  </main>
}

view Timing(study: Study, findings: Findings) {
  <div class="pair">
    <Stopwatch study={study}/>
    <div class="stack">
      <section class="card stack">
        if study.crew.has_several() { <RatingWarning tallies={tallies_of(study)}/> }
        <Advice job={study.job} findings={findings}/>
        <Meters job={study.job} findings={findings}/>
      </section>
      <LatestReadings study={study} findings={findings}/>
    </div>
  </div>
  <KeyGuide/>
}
