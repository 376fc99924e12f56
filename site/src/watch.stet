// The watch's clock and its controls. Each key, click or touch that works the watch ends in `run`.
import browser
import widgets/menus
import widgets/shortcuts { Command, Keys }
import ./library
import ./rules/reading { Centis }
import ./rules/study { Press, Study }

// The time that's drawn. A key reads the clock afresh.
pub var now = read_clock()

live is_running = library.open_study is some(study) and study.tape.is_running()

task keep_time {
  run while @is_running

  loop {
    @now = read_clock()
    await sleep(50ms)
  }
}

var screen_lock: WakeLockSentinel? = none

// A phone that locked itself during a long step would cost a tap. The browser lets go of the lock
// when the page is hidden, so it's asked for again each time that the page comes back.
task keep_screen_on {
  run while @is_running

  if not navigator.supports("wakeLock") { return }
  loop {
    @screen_lock = await navigator.wake_lock.request(:screen) catch _ { none }
    await Window.wait_for(["visibilitychange"])
  }
}

task let_screen_sleep {
  run while not @is_running

  if @screen_lock.take() is some(lock) {
    await lock.release() catch _ {}
  }
}

// This is the wall clock, since the monotonic one starts over at a reload, and may stand still
// while a phone's screen is locked.
fn read_clock() -> Centis { Clock.now().ms() / 10 }

pub type Control = press(Press) | undo | redo

pub fn run(control: Control) {
  now_exactly = read_clock()
  @now = now_exactly
  menus.close_menu()
  match control {
    :press(press) => library.record(study => study.press(press, now_exactly))
    :undo => library.undo_last(now_exactly)
    :redo => library.redo_last(now_exactly)
  }
}

// The keyboard and the buttons both go by this list, so they can't disagree.
pub fn commands_for(study: Study) -> List<Command<Control>> {
  var commands: List<Command<Control>> = [
    Command { id: :press(:tap), label: tap_label(study), keys: "space" },
    Command { id: :press(:fumble), label: "Fumble", keys: "f" },
    Command { id: :press(:interruption), label: "Interruption", keys: "i" },
    Command { id: :press(:missed_tap), label: "Missed tap", keys: "m" },
    Command { id: :press(:stop), label: "Stop", keys: "s" },
    Command { id: :undo, label: "Undo", keys: "z" },
    Command { id: :redo, label: "Redo", keys: "y" },
  ]
  for at, chore in study.job.chores() {
    // There's no key for a tenth chore.
    keys = Keys.of("{at + 1}") else ""
    commands.push(Command { id: :press(:chore(chore.id)), label: chore.name, keys })
  }

  commands
}

fn tap_label(study: Study) -> Text {
  match study.in_hand()?.activity {
    none => "Start the watch"
    some(:step(_)) => "End step"
    some(:chore(_)) => "End chore"
    some(:interruption) => "Back to work"
  }
}
