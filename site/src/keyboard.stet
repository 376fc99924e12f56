// Hears the watch's keys. Each is looked up in `watch.commands_for` and given to `watch.run`, and
// rules/keys.stet says what it then does to the study.
import browser
import widgets/shortcuts
import ./rules/study { Study }
import ./watch

// The page's outermost element, which hears a key even when nothing has the focus.
pub view KeyboardFrame(study: Study, is_watch_shown: Bool, children: view(), ...main) {
  var listener = shortcuts.Listener()
  var is_watch_key_down = false

  // Returns whether it's one of the watch's keys.
  fn work_watch(key: KeyEvent) -> Bool {
    control = @listener.press(as_meant(key), watch.commands_for(study)) else return false
    @is_watch_key_down = true

    // A key that's held down would otherwise race through the steps.
    if not key.repeat { watch.run(control) }
    true
  }

  // A menu lets Space through, which should pick its item if the watch is stopped.
  fn hear_outside_menu(key: KeyEvent) {
    if is_watch_shown and not is_in_menu(browser.event_of(key.handle)) { _ = work_watch(key) }
  }

  // A menu keeps letters to itself, so a running watch has to hear them on their way down to it.
  fn hear_inside_menu(event: KeyboardEvent) {
    is_timing = is_watch_shown and study.tape.is_running()
    if is_timing and is_in_menu(event) and work_watch(key_of(event)) {
      event.prevent_default()
      event.stop_propagation()
    }
  }

  // Some browsers click the focused button when Space comes up, which would be a second tap.
  fn cancel_release(key: KeyEvent) {
    if replace(edit @is_watch_key_down, false) { key.prevent_default() }
  }

  <main
    on.keydown={hear_outside_menu(event)}
    on.mount={element.on_keydown(key => hear_inside_menu(key), capture: true)}
    on.keyup={cancel_release(event)}
    ...
  >
    children()
  </main>
}

fn is_in_menu(event: Event?) -> Bool {
  target = event?.target?.as<Element>() else return false
  target.closest("[role=menu]") is not none
}

// A key on its way down comes as the browser's own event, and the shortcuts take Stet's.
fn key_of(event: KeyboardEvent) -> KeyEvent {
  KeyEvent {
    key: event.key,
    code: event.code,
    shift: event.shift_key,
    ctrl: event.ctrl_key,
    alt: event.alt_key,
    meta: event.meta_key,
    repeat: event.repeat,
  }
}

// The observer's eyes are on the work, so a stray Shift or a keyboard's language mustn't cost a
// tap. If a digit's key gives a sign, or a letter's key another alphabet, its place decides.
fn as_meant(event: KeyEvent) -> KeyEvent {
  KeyEvent { ..event, key: key_meant(event.key, event.code), shift: false }
}

fn key_meant(key: Str, code: Str) -> Text {
  match key.bytes {
    ['0'..='9' | 'a'..='z' | 'A'..='Z'] => key
    [_] => code.strip_prefix("Digit") else key
    else => code.strip_prefix("Digit") else code.strip_prefix("Key") else key
  }
}

// These are a French and a Russian keyboard's keys.
expect key_meant("&", "Digit1") == "1" and key_meant("é", "Digit2") == "2"
expect key_meant("ш", "KeyI") == "I"

// A German keyboard swaps Z and Y, and a French one has a comma in M's place.
expect key_meant("z", "KeyY") == "z" and key_meant(",", "KeyM") == ","
expect key_meant(" ", "Space") == " " and key_meant("End", "Numpad1") == "End"
