// The watch's face. Its ring is one cycle, with an arc for each step.
import ./colors { color_of }
import ./rules/format
import ./rules/study { Study }
import ./watch

pub view Dial(study: Study) {
  live in_hand = study.in_hand()
  live time = (@in_hand?.time else 0) + study.tape.since_last_key(watch.now)

  <div class="dial">
    <Ring study={study} time={@time}/>
    <div class="face">
      <p class="doing" role="status">
        if @in_hand is some(reading) { {study.job.name_of(reading.activity)} } else { "Ready" }
      </p>
      <p
        class="time"
        role="timer"
        class.aside={@in_hand is some(reading) and not reading.is_step()}
      >
        {format.running(@time)}
      </p>
      <p class="next">{what_comes_next(study)}</p>
    </div>
  </div>
}

fn what_comes_next(study: Study) -> Text {
  name = study.job.name_of(study.up_next() else return "Add a step under Job")
  in_hand = study.in_hand() else return "First: {name}"
  if in_hand.is_step() { "Next: {name}" } else { "Then back to: {name}" }
}

view Ring(study: Study, time: Int) {
  live steps = study.job.steps()
  live open_step = study.tape.readings.last_where(it => it.is_step() and it.is_open())

  <svg viewBox="-100 -100 200 200" aria-hidden="true">
    <circle class="ticks" r="82" pathLength="60"/>
    // The second hand goes round once a minute.
    <circle class="hand" cx="82" r="2.5" transform="rotate({F64(time % 6000) * 360.0 / 6000.0})"/>
    for at, step in @steps {
      degrees = 360.0 / F64(@steps.size)
      gap = min(3.0, degrees / 4.0)
      <circle
        class="arc {color_of(study.job, step.activity())}"
        class.current={@open_step?.activity == step.activity()}
        r="93"
        pathLength="360"
        stroke-dasharray="{degrees - gap} 360"
        stroke-dashoffset={-F64(at) * degrees - gap / 2.0}
      />
    }
  </svg>
}
