// The study's results, from the answer down to the evidence for it.
import locale
import ./build_up { BuildUp }
import ./colors { color_of }
import ./progress { Advice, RatingWarning }
import ./quote { Quote }
import ./rules/findings { Findings }
import ./rules/format
import ./rules/job { Job }
import ./rules/study { Study }
import ./rules/tallies { Tally, tallies_of }
import ./spreads { Spreads }
import ./timeline { Cycles, TimeObserved }
import ./worker_results { WorkerResults }

pub view Results(study: Study, findings: Findings) {
  // An only worker's figures would just repeat the study's.
  live tallies = if study.crew.has_several() { tallies_of(study) } else { [] }

  <div class="pair answer">
    <StandardTime job={study.job} findings={findings} tallies={@tallies}/>
    <Quote order={study.order} standard={findings.standard}/>
  </div>
  <Spreads job={study.job} crew={study.crew} findings={findings}/>
  <BuildUp job={study.job} crew={study.crew} standard={findings.standard}/>
  for at, tally in @tallies key tally.worker.id {
    <WorkerResults job={study.job} tally={tally} has_hint={at == 0}/>
  }
  if study.tape.observed() > 0 {
    <div class="pair">
      <Cycles job={study.job} judged={findings.judged}/><TimeObserved study={study}/>
    </div>
  }
}

pub view StandardTime(job: Job, findings: Findings, tallies: List<Tally> = []) {
  live standard = findings.standard
  live untimed = @standard.shares.filter(it => it.times.is_empty()).map(it => "“{it.task.name}”")

  <section class="card stack standard">
    <div class="row">
      <h2>"Standard time"</h2><span class="end"><TrustBadge findings={findings}/></span>
    </div>
    if @standard.covers_every_step() {
      <p class="figure"><b>{format.per_piece(@standard.per_piece)}</b>" per piece"</p>
      <div class="bar" role="img" aria-label="Each task's part of the standard time">
        for share in @standard.shares key share.task.id {
          <span
            class={color_of(job, share.task.activity())}
            style.flex-grow={share.per_piece}
            data-tip="{share.task.name}: {format.per_piece(share.per_piece)}"
          ></span>
        }
        <span
          class="color-none"
          style.flex-grow={@standard.rest}
          data-tip="Rest: {format.per_piece(@standard.rest)}"
        ></span>
      </div>
      if not @untimed.is_empty() {
        <p class="danger">
          "This is too low, since it has no time yet for {locale.list(@untimed)}."
        </p>
      }
    } else {
      <p class="muted">"There will be a time here once every step has a reading that counts."</p>
    }
    <RatingWarning tallies={tallies}/>
    <Advice job={job} findings={findings}/>
  </section>
}

pub view TrustBadge(findings: Findings) {
  if findings.is_trusted() {
    <span class="badge success">"Trusted"</span>
  } else if findings.standard.covers_every_step() {
    <span class="badge warning">"Provisional"</span>
  }
}
