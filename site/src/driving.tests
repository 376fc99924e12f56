// The steps that the page tests share.
import test_tabs { BrowserTab, open_tab, wait }

pub fn add_step(tab: BrowserTab, name: Str) {
  tab.type("New step", name)
  tab.click("Add step")
}

// Opens a new study with three steps, and a chore that's done once per twenty pieces.
pub fn set_up_job() -> BrowserTab {
  tab = open_tab("/")
  tab.click("New study")
  tab.type("Name of the job", "Mugs")
  for name in ["Fold", "Fill", "Tape"] { add_step(tab, name) }
  tab.type("New chore", "Fetch cartons")
  tab.type("Pieces per new chore", "20")
  tab.click("Add chore")
  tab
}

pub fn enter(tab: BrowserTab, field: Str, text: Str) {
  tab.type(field, text)
  tab.press("enter")
}

// Presses each key after a wait of so many seconds.
pub fn play(tab: BrowserTab, keys: [(Int, Str)]) {
  for (seconds, key) in keys {
    wait(1s * seconds)
    tab.press(key)
  }
}

pub fn start_watch() -> BrowserTab {
  tab = set_up_job()
  tab.click("Go to the stopwatch")
  tab.press("space")
  tab
}

// Folding takes 4 seconds, taping takes 3, and filling takes what's given.
pub fn play_cycles(tab: BrowserTab, fills: [Int]) {
  for fill in fills { play(tab, [(4, "space"), (fill, "space"), (3, "space")]) }
}
