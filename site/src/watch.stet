// The watch's clock, and its keys.
import browser
import widgets/menus
import widgets/shortcuts { Command, Keys }
import ./library
import ./rules/reading { Centis }
import ./rules/study { Press, Study }

// The time that's drawn. A key reads the clock afresh.
pub var now = read_clock()

live is_running = library.open_study is some(study) and study.tape.is_running()

task keep_time {
  run while @is_running

  loop {
    @now = read_clock()
    await sleep(50ms)
  }
}

var screen_lock: WakeLockSentinel? = none

// A phone that locked itself during a long step would cost a tap. The browser lets go of the lock
// when the page is hidden, so it's asked for again each time that the page comes back.
task keep_screen_on {
  run while @is_running

  if not navigator.supports("wakeLock") { return }
  loop {
    @screen_lock = await navigator.wake_lock.request(:screen) catch _ { none }
    await Window.wait_for(["visibilitychange"])
  }
}

task let_screen_sleep {
  run while not @is_running

  if @screen_lock.take() is some(lock) {
    await lock.release() catch _ {}
  }
}

// This is the wall clock, since the monotonic one starts over at a reload, and may stand still
// while a phone's screen is locked.
fn read_clock() -> Centis { Clock.now().ms() / 10 }

pub type Control = press(Press) | undo | redo

pub fn run(control: Control) {
  now_exactly = read_clock()
  @now = now_exactly
  menus.close_menu()
  match control {
    :press(press) => library.record(study => study.press(press, now_exactly))
    :undo => library.undo_last(now_exactly)
    :redo => library.redo_last(now_exactly)
  }
}

// The keyboard and the buttons both go by this list, so they can't disagree.
pub fn commands_for(study: Study) -> List<Command<Control>> {
  var commands: List<Command<Control>> = [
    Command { id: :press(:tap), label: tap_label(study), keys: "space" },
    Command { id: :press(:fumble), label: "Fumble", keys: "f" },
    Command { id: :press(:interruption), label: "Interruption", keys: "i" },
    Command { id: :press(:missed_tap), label: "Missed tap", keys: "m" },
    Command { id: :press(:stop), label: "Stop", keys: "s" },
    Command { id: :undo, label: "Undo", keys: "z" },
    Command { id: :redo, label: "Redo", keys: "y" },
  ]
  for at, chore in study.job.chores() {
    // There's no key for a tenth chore.
    keys = Keys.of("{at + 1}") else ""
    commands.push(Command { id: :press(:chore(chore.id)), label: chore.name, keys })
  }

  commands
}

// The observer's eyes are on the work, so a stray Shift or a keyboard's language mustn't cost a
// tap. If a digit's key gives a sign, or a letter's key another alphabet, its place decides.
pub fn as_meant(event: KeyEvent) -> KeyEvent {
  KeyEvent { ..event, key: key_meant(event.key, event.code), shift: false }
}

fn key_meant(key: Str, code: Str) -> Text {
  match key.bytes {
    ['0'..='9' | 'a'..='z' | 'A'..='Z'] => key
    [_] => code.strip_prefix("Digit") else key
    else => code.strip_prefix("Digit") else code.strip_prefix("Key") else key
  }
}

// These are a French and a Russian keyboard's keys.
expect key_meant("&", "Digit1") == "1" and key_meant("é", "Digit2") == "2"
expect key_meant("ш", "KeyI") == "I"

// A German keyboard swaps Z and Y, and a French one has a comma in M's place.
expect key_meant("z", "KeyY") == "z" and key_meant(",", "KeyM") == ","
expect key_meant(" ", "Space") == " " and key_meant("End", "Numpad1") == "End"

fn tap_label(study: Study) -> Text {
  match study.in_hand()?.activity {
    none => "Start the watch"
    some(:step(_)) => "End step"
    some(:chore(_)) => "End chore"
    some(:interruption) => "Back to work"
  }
}
