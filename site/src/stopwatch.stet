// The stopwatch: its face, and a button for each key.
import browser
import widgets/shortcuts { KeyCaps }
import ./dial { Dial }
import ./library
import ./rules/format
import ./rules/history { slip_seconds }
import ./rules/study { Study }
import ./rules/tape { late_chore_seconds }
import ./touches { hear_touches }
import ./watch { Control }
import ./worker_menu { WorkerMenu }

pub view Stopwatch(study: Study) {
  live in_hand = study.in_hand()
  live is_stopped = @in_hand is none
  live is_interrupted = @in_hand?.activity is some(:interruption)
  live observed = study.tape.observed() + study.tape.since_last_key(watch.now)

  <section class="stopwatch dark" aria-label="The watch">
    <header>
      <p class="cycle">
        if @in_hand is some(reading) { "Cycle " <b>{reading.cycle}</b> } else { "Stopped" }
      </p>
      <p class="observed">"Observed " <b>{format.clock(@observed)}</b></p>
    </header>
    if study.crew.has_several() {
      <div class="watching">
        <span>"Watching"</span>
        <WorkerMenu
          crew={study.crew}
          chosen={study.crew.watched}
          purpose="Watching"
          disabled={not @is_stopped}
          on.pick={library.change(it => it.choose_worker(value))}
        />
      </div>
    }
    <Dial study={study}/>
    <KeyButton
      study={study}
      control={:press(:tap)}
      class="tap"
      disabled={@is_stopped and study.job.steps().is_empty()}
    />
    <div class="keys">
      <KeyButton
        study={study}
        control={:press(:fumble)}
        disabled={@is_stopped or @is_interrupted}
        aria-pressed={@in_hand?.mark is some(:fumble)}
      />
      <KeyButton
        study={study}
        control={:press(:interruption)}
        disabled={@is_stopped}
        aria-pressed={@is_interrupted}
      />
      <KeyButton study={study} control={:press(:missed_tap)} disabled={@is_stopped}/>
      for chore in study.job.chores() {
        <KeyButton
          study={study}
          control={:press(:chore(chore.id))}
          class="chore"
          disabled={@is_stopped}
          aria-pressed={@in_hand?.activity == chore.activity()}
        />
      }
    </div>
    <footer>
      <KeyButton study={study} control={:undo} class="ghost" disabled={not library.can_undo}/>
      <KeyButton study={study} control={:redo} class="ghost" disabled={not library.can_redo}/>
      <KeyButton study={study} control={:press(:stop)} class="ghost end" disabled={@is_stopped}/>
    </footer>
  </section>
}

view KeyButton(study: Study, control: Control, ...button) {
  command = watch.commands_for(study).first_where(it => it.id == control) else return
  <button
    type="button"
    class="above-menu-backdrop"
    on.click={watch.run(control)}
    on.mount={hear_touches(element, control)}
    ...
  >
    <span class="name">{command.label}</span>
    <span class="cap" aria-hidden="true"><KeyCaps keys={command.keys}/></span>
  </button>
}

pub view KeyGuide() {
  <dl class="guide">
    <div>
      <dt>"Fumble"</dt>
      <dd>
        "Marks what's being timed now. For a step that's over, use its menu under Latest readings."
      </dd>
    </div>
    <div>
      <dt>"Interruptions and chores"</dt>
      <dd>
        "Press the key as one begins, and again as it ends. The step waits meanwhile, so end it first if it's done."
      </dd>
    </div>
    <div>
      <dt>"Missed tap"</dt>
      <dd>
        "The worker has moved on without you. This moves on one step too, and excludes both steps. A chore that you begin next, within {late_chore_seconds} seconds, is excluded too, as noticed late."
      </dd>
    </div>
    <div>
      <dt>"Undo"</dt>
      <dd>
        "Takes back a key that you pressed too soon. The watch has kept running, so no time is lost. A Stop can be undone for {slip_seconds} seconds."
      </dd>
    </div>
  </dl>
}
