// The frame round an open study, which also hears the stopwatch's keys.
import browser
import icons { Icon }
import widgets/menus
import widgets/shortcuts
import widgets/tabs
import ./job_form { Draft, JobForm }
import ./progress { Advice, Meters, RatingWarning }
import ./reading_parts { LatestReadings }
import ./readings { Readings }
import ./results { Results }
import ./rules/findings { Findings, findings_of }
import ./rules/study { Study }
import ./rules/tallies { tallies_of }
import ./stopwatch { KeyGuide, Stopwatch }
import ./study_menu { StudyMenu }
import ./touches
import ./watch

table Part  | label: Str {
  job       | "Job"
  stopwatch | "Stopwatch"
  results   | "Results"
  readings  | "Readings"
}

fn part_to_open(study: Study) -> Part {
  if study.tape.is_running() { return :stopwatch }
  if study.tape.readings.is_empty() { :job } else { :results }
}

fn is_in_menu(event: Event?) -> Bool {
  target = event?.target?.as<Element>() else return false
  target.closest("[role=menu]") is not none
}

fn key_of(event: KeyboardEvent) -> KeyEvent {
  KeyEvent {
    key: event.key,
    code: event.code,
    ctrl: event.ctrl_key,
    alt: event.alt_key,
    meta: event.meta_key,
    repeat: event.repeat,
  }
}

pub view Workspace(study: Study) {
  var part = part_to_open(study)
  var draft = Draft {}
  var listener = shortcuts.Listener()
  var is_watch_key_down = false
  live findings = findings_of(study)
  live is_timing = @part == :stopwatch and study.tape.is_running()

  // Returns whether it's one of the watch's keys.
  fn work_watch(key: KeyEvent) -> Bool {
    control = @listener.press(watch.as_meant(key), watch.commands_for(study)) else return false
    @is_watch_key_down = true

    // A key that's held down would otherwise race through the steps.
    if not key.repeat { watch.run(control) }
    true
  }

  // A menu lets Space through, which should pick its item if the watch is stopped.
  fn hear(key: KeyEvent) {
    if @part == :stopwatch and not is_in_menu(browser.event_of(key.handle)) { _ = work_watch(key) }
  }

  // A menu keeps letters to itself, so a running watch has to hear them on their way down to it.
  fn hear_before_menu(event: KeyboardEvent) {
    if @is_timing and is_in_menu(event) and work_watch(key_of(event)) {
      event.prevent_default()
      event.stop_propagation()
    }
  }

  // Some browsers click the focused button when Space comes up, which would be a second tap.
  fn hear_release(key: KeyEvent) {
    if replace(edit @is_watch_key_down, false) { key.prevent_default() }
  }

  // The button for this is at the foot of Job, and the watch is at the top of the page.
  fn go_to_stopwatch(click: PointerEvent) {
    @part = :stopwatch
    Window.scroll("html", 0, 0)
    touches.ignore_double_tap(click)
  }

  action print_results() {
    skip if running

    @part = :results
    await next_draw()
    Window.print()
  }

  <main
    class="page"
    class.timing={@is_timing}
    on.mount={element.on_keydown(key => hear_before_menu(key), capture: true)}
    on.keydown={hear(event)}
    on.keyup={hear_release(event)}
    on.click={if event.target_is_self { menus.close_menu() }}
  >
    <title>"{study.title()} · Work Cycle Stopwatch"</title>
    <header>
      <a class="button ghost icon" href="?" aria-label="All studies">
        <Icon name={icons.arrow_left}/>
      </a>
      <h1>{study.title()}</h1>
      <StudyMenu study={study} on.print={print_results()}/>
    </header>
    <tabs.Tabs
      id="parts"
      aria-label="Parts of the study"
      items={Part.all}
      selected={@part}
      on.select={@part = value}
    >
      view label(item) { {item.label} }
    </tabs.Tabs>
    if @part != :stopwatch and study.in_hand() is some(reading) {
      <p class="alert warning">
        <span>
          "The watch is still timing “{study.job.name_of(reading.activity)}”. Its keys work under Stopwatch."
        </span>
      </p>
    }
    if @part != :job and @draft.left_over() is some(name) {
      <p class="alert warning">"“{name}” is typed under Job, but hasn't been added yet."</p>
    }
    <tabs.Panel id="parts" class="stack">
      match @part {
        :job => <JobForm study={study} draft={edit @draft} on.done={go_to_stopwatch(value)}/>
        :stopwatch => <Timing study={study} findings={@findings}/>
        :results => <Results study={study} findings={@findings}/>
        :readings => <Readings study={study} findings={@findings}/>
      }
    </tabs.Panel>
  </main>
}

view Timing(study: Study, findings: Findings) {
  <div class="pair">
    <Stopwatch study={study}/>
    <div class="stack">
      <section class="card stack">
        if study.crew.has_several() { <RatingWarning tallies={tallies_of(study)}/> }
        <Advice job={study.job} findings={findings}/>
        <Meters job={study.job} findings={findings}/>
      </section>
      <LatestReadings study={study} findings={findings}/>
    </div>
  </div>
  <KeyGuide/>
}
