// The frame round an open study.
import icons { Icon }
import ./job_form { JobForm }
import ./rules/study { Study }

pub view Workspace(study: Study) {
  <main class="page">
    <title>"{study.title()} · Work Cycle Stopwatch"</title>
    <header>
      <a class="button ghost icon" href="?" aria-label="All studies">
        <Icon name={icons.arrow_left}/>
      </a>
      <h1>{study.title()}</h1>
    </header>
    <JobForm study={study}/>
  </main>
}
