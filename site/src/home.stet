// The first screen, which says what the page is for and lists the saved studies.
import icons { Icon }
import locale
import uploads
import ./library
import ./rules/example { example_study }
import ./rules/study { Study }

pub view Home() {
  <main class="page">
    <title>"Work Cycle Stopwatch"</title>
    <p class="wordmark"><Icon name={icons.timer}/>"Work Cycle Stopwatch"</p>
    if not library.open_id.is_empty() {
      <p class="alert warning">"That study isn't saved in this browser."</p>
    }
    <header class="hero">
      <div class="stack">
        <h1>"How long does one piece really take?"</h1>
        <p class="lead">
          "Watch the job, and tap one key as each step ends. You'll see when you've watched enough, and get a time that's fair to quote and fair to work to."
        </p>
        <div class="row">
          <button class="primary" on.click={library.add_and_open(Study { created: Clock.now() })}>
            <Icon name={icons.plus}/>"New study"
          </button>
          <button on.click={library.add_and_open(example_study(Clock.now()))}>
            "Try the example"
          </button>
          <uploads.FileButton
            class="ghost"
            accept=".json"
            multiple={false}
            on.files={for file in value { library.open_file(file) }}
          >
            "Open a file"
          </uploads.FileButton>
        </div>
      </div>
    </header>
    if not library.studies.is_empty() { <SavedStudies/> }
  </main>
}

view SavedStudies() {
  live newest_first =
    library.studies.keys().sorted_by(id => -(library.studies.get(id)?.created.ms() else 0))

  <section class="card stack">
    <h2>"Your studies"</h2>
    <ul class="list studies">
      for id in @newest_first {
        study = library.studies.get(id) else continue
        <li>
          <div>
            <a href="?study={id}">{study.title()}</a>
            <small>{locale.moment_date(study.created)}</small>
          </div>
        </li>
      }
    </ul>
  </section>
}
