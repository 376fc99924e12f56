// The first screen, which says what the page is for and lists the saved studies.
import icons { Icon }
import locale
import uploads
import ./library
import ./progress { Meters }
import ./results { StandardTime, TrustBadge }
import ./rules/example { example_study }
import ./rules/findings { findings_of }
import ./rules/format
import ./rules/study { Study }

pub view Home() {
  <main class="page">
    <title>"Work Cycle Stopwatch"</title>
    <p class="wordmark"><Icon name={icons.timer}/>"Work Cycle Stopwatch"</p>
    if library.is_unavailable {
      <p class="alert warning">
        "This browser wouldn't read your saved studies. They may still be there, so try reloading."
      </p>
    } else if not library.open_id.is_empty() {
      <p class="alert warning">"That study isn't saved in this browser."</p>
    }
    if library.unreadable > 0 {
      <p class="alert warning">
        "{library.unreadable.with_noun("saved study", "saved studies")} couldn't be read."
      </p>
    }
    <header class="hero">
      <div class="stack">
        <h1>"How long does one piece really take?"</h1>
        <p class="lead">
          "Watch the job, and tap one key as each step ends. You'll see when you've watched enough, and get a time that's fair to quote and fair to work to."
        </p>
        <div class="row">
          <button class="primary" on.click={library.add_and_open(Study { created: Clock.now() })}>
            <Icon name={icons.plus}/>"New study"
          </button>
          <button on.click={library.add_and_open(example_study(Clock.now()))}>
            "Try the example"
          </button>
          <uploads.FileButton
            class="ghost"
            accept=".json"
            multiple={false}
            on.files={for file in value { library.open_file(file) }}
          >
            "Open a file"
          </uploads.FileButton>
        </div>
      </div>
      if library.studies.is_empty() { <Preview/> } else { <SavedStudies/> }
    </header>
    <HowItWorks/>
  </main>
}

view Preview() {
  live example = example_study(Moment.epoch())
  live findings = findings_of(@example)

  <figure class="stack">
    <StandardTime job={@example.job} findings={@findings}/>
    <div class="card"><Meters job={@example.job} findings={@findings}/></div>
    <figcaption class="muted">
      "The example: packing gift boxes, part of the way through."
    </figcaption>
  </figure>
}

view HowItWorks() {
  <ol class="how">
    <li>
      <h2>"Split the job"</h2>
      <p>"List the steps of one cycle, and the chores that come up now and then."</p>
    </li>
    <li>
      <h2>"Keep your eyes on the work"</h2>
      <p>
        "Space ends each step. Other keys mark a fumble, an interruption, a chore or a missed tap."
      </p>
    </li>
    <li>
      <h2>"Set a fair time"</h2>
      <p>
        "Rate the worker's pace, allow for rest, and quote the order. It all stays in this browser."
      </p>
    </li>
  </ol>
}

view SavedStudies() {
  live newest_first =
    library.studies.keys().sorted_by(id => -(library.studies.get(id)?.created.ms() else 0))

  <section class="card stack">
    <h2>"Your studies"</h2>
    <ul class="list studies">
      for id in @newest_first {
        study = library.studies.get(id) else continue
        <SavedStudy id={id} study={study}/>
      }
    </ul>
  </section>
}

view SavedStudy(id: Str, study: Study) {
  live findings = findings_of(study)

  <li>
    <div>
      <a href="?study={id}">{study.title()}</a>
      <small>
        "{locale.moment_date(study.created)} · {study.tape.readings.size.with_noun("reading")}"
      </small>
    </div>
    if @findings.standard.covers_every_step() {
      <b>{format.per_piece(@findings.standard.per_piece)}</b>
    }
    if study.tape.is_running() {
      <span class="badge danger">"Watch running"</span>
    } else {
      <TrustBadge findings={@findings}/>
    }
  </li>
}
