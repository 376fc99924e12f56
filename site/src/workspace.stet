// An open study, with its title and its four tabs.
import browser
import icons { Icon }
import widgets/tabs
import ./job_form { Draft, JobForm }
import ./keyboard { KeyboardFrame }
import ./menu_backdrop { MenuBackdrop }
import ./progress { Advice, Meters, RatingWarning }
import ./reading_parts { LatestReadings }
import ./readings { Readings }
import ./results { Results }
import ./rules/findings { Findings, findings_of }
import ./rules/study { Study }
import ./rules/tallies { tallies_of }
import ./stopwatch { KeyGuide, Stopwatch }
import ./study_menu { StudyMenu }
import ./touches

table Part  | label: Str {
  job       | "Job"
  stopwatch | "Stopwatch"
  results   | "Results"
  readings  | "Readings"
}

fn part_to_open(study: Study) -> Part {
  if study.tape.is_running() { return :stopwatch }
  if study.tape.readings.is_empty() { :job } else { :results }
}

pub view Workspace(study: Study) {
  var part = part_to_open(study)
  var draft = Draft {}
  live findings = findings_of(study)

  // The button for this is at the foot of Job, and the watch is at the top of the page.
  fn go_to_stopwatch(click: PointerEvent) {
    @part = :stopwatch
    Window.scroll("html", 0, 0)
    touches.ignore_double_tap(click)
  }

  action print_results() {
    skip if running

    @part = :results
    await next_draw()
    Window.print()
  }

  <KeyboardFrame class="page" study={study} is_watch_shown={@part == :stopwatch}>
    if @part == :stopwatch and study.tape.is_running() { <MenuBackdrop/> }
    <title>"{study.title()} · Work Cycle Stopwatch"</title>
    <header>
      <a class="button ghost icon" href="?" aria-label="All studies">
        <Icon name={icons.arrow_left}/>
      </a>
      <h1>{study.title()}</h1>
      <StudyMenu study={study} on.print={print_results()}/>
    </header>
    <tabs.Tabs
      id="parts"
      aria-label="Parts of the study"
      items={Part.all}
      selected={@part}
      on.select={@part = value}
    >
      view label(item) { {item.label} }
    </tabs.Tabs>
    if @part != :stopwatch and study.in_hand() is some(reading) {
      <p class="alert warning">
        <span>
          "The watch is still timing “{study.job.name_of(reading.activity)}”. Its keys work under Stopwatch."
        </span>
      </p>
    }
    if @part != :job and @draft.left_over() is some(name) {
      <p class="alert warning">"“{name}” is typed under Job, but hasn't been added yet."</p>
    }
    <tabs.Panel id="parts" class="stack">
      match @part {
        :job => <JobForm study={study} draft={edit @draft} on.done={go_to_stopwatch(value)}/>
        :stopwatch => <Timing study={study} findings={@findings}/>
        :results => <Results study={study} findings={@findings}/>
        :readings => <Readings study={study} findings={@findings}/>
      }
    </tabs.Panel>
  </KeyboardFrame>
}

view Timing(study: Study, findings: Findings) {
  <div class="pair">
    <Stopwatch study={study}/>
    <div class="stack">
      <section class="card stack">
        if study.crew.has_several() { <RatingWarning tallies={tallies_of(study)}/> }
        <Advice job={study.job} findings={findings}/>
        <Meters job={study.job} findings={findings}/>
      </section>
      <LatestReadings study={study} findings={findings}/>
    </div>
  </div>
  <KeyGuide/>
}
