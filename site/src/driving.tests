// The steps that the page tests share.
import json
import test_tabs { BrowserTab, TestFile, css, open_blank_tab, open_tab, wait }
import ./rules/samples { changing_roll, fetching, fold_and_fill, timed }
import ./rules/study { Study }

pub const menu = css("[role=menu]")
pub const go_button = "Go to the stopwatch"

pub fn add_step(tab: BrowserTab, name: Str) {
  tab.type("New step", name)
  tab.click("Add step")
}

// Opens a new study with three steps, and a chore that's done once per twenty pieces.
pub fn set_up_job() -> BrowserTab {
  tab = open_tab("/")
  tab.click("New study")
  tab.type("Name of the job", "Mugs")
  for name in ["Fold", "Fill", "Tape"] { add_step(tab, name) }
  tab.type("New chore", "Fetch cartons")
  tab.type("Pieces per new chore", "20")
  tab.click("Add chore")
  tab
}

pub fn enter(tab: BrowserTab, field: Str, text: Str) {
  tab.type(field, text)
  tab.press("enter")
}

// Presses each key after its wait.
pub fn play(tab: BrowserTab, keys: [(Duration, Str)]) {
  for (delay, key) in keys {
    wait(delay)
    tab.press(key)
  }
}

pub fn start_watch() -> BrowserTab {
  tab = set_up_job()
  tab.click("Go to the stopwatch")
  tab.press("space")
  tab
}

// Folding takes 4 seconds, taping takes 3, and filling takes what's given.
pub fn play_cycles(tab: BrowserTab, fills: [Duration]) {
  for fill in fills { play(tab, [(4s, "space"), (fill, "space"), (3s, "space")]) }
}

// Opens a study that was saved earlier, which is quicker than waiting through its readings.
pub fn open_saved(study: Study) -> BrowserTab { open_stored(json.encode(study).bytes) }

pub fn open_stored(contents: [u8]) -> BrowserTab {
  tab = open_tab("/")
  tab.store_file("studies/saved", contents)
  tab.visit("/?study=saved")
  tab
}

pub fn open_phone(width: Int, height: Int) -> BrowserTab {
  tab = open_blank_tab()
  tab.add_touch_screen()
  tab.resize(width, height)
  tab.visit("/")
  tab
}

pub fn visit_saved(tab: BrowserTab, study: Study) {
  tab.store_file("studies/saved", json.encode(study).bytes)
  tab.visit("/?study=saved")
}

pub fn open_elsewhere(contents: [u8]) -> BrowserTab {
  tab = open_tab("/", browser: "office")
  tab.add_file("study.json", "application/json", contents)
  tab.type(css("input[type=file]"), "study.json")
  tab
}

// Saves the study as a file, and opens that in another browser.
pub fn save_and_open_elsewhere(tab: BrowserTab) -> BrowserTab {
  open_elsewhere(download(tab, ["Study", "Save as a file"]).body)
}

// Turns to Readings, and returns the lines of its CSV file.
pub fn download_csv(tab: BrowserTab) -> List<Text> {
  text = download(tab, ["Readings", "Download all as CSV"]).text()
  text.lines().map(it => "{it}")
}

// Clicks each control in turn, which has to download just one file.
fn download(tab: BrowserTab, controls: [Str]) -> TestFile {
  earlier = tab.downloads().size
  for control in controls { tab.click(control) }
  downloads = tab.downloads()
  expect downloads.size == earlier + 1
  downloads[earlier]
}

pub fn start_saved(study: Study) -> BrowserTab {
  tab = open_saved(study)
  tab.click("Stopwatch")
  tab.press("space")
  tab
}

pub fn choose_worker(tab: BrowserTab, name: Str) {
  tab.click(css(".watching button"))
  tab.click(css("[role=menuitemradio]", text: name))
}

// Picks an item from the menu of a reading such as "Fold in cycle 1".
pub fn correct(tab: BrowserTab, reading: Str, item: Str) {
  tab.click("Correct {reading}")
  tab.click(item)
}

// Calls that cycle's interruption a chore.
pub fn call_it(tab: BrowserTab, chore: Str, cycle: Int = 1) {
  correct(tab, "Interruption in cycle {cycle}", "It was a chore: {chore}")
}

// One fetch takes 40 seconds. The next is noticed late, and its key comes `delay` after M.
pub fn notice_fetch_late(delay: Duration) -> BrowserTab {
  tab = start_saved(fold_and_fill())
  play(tab, [(4s, "space"), (6s, "space"), (0s, "1"), (40s, "1"), (4s, "space"), (36s, "m")])
  play(tab, [(delay, "1"), (10s, "1"), (4s, "space"), (6s, "space"), (0s, "s")])
  tab
}

pub fn face(tab: BrowserTab) -> List<Text> { tab.texts(css(".face p")) }

// How far the page is from its top, in pixels.
pub fn scrolled(tab: BrowserTab) -> F64 { -tab.bounding_box(css("html")).y }

pub fn scroll_to_foot(tab: BrowserTab) {
  tab.scroll_by("Add worker", 0.0, 5000.0)
  expect scrolled(tab) > 0.0
}

pub fn job_on_phone() -> BrowserTab {
  tab = open_phone(390, 664)
  visit_saved(tab, fold_and_fill())
  tab
}

// Any key changes what's saved, so this shows whether the watch or a reading was touched.
pub fn saved_study(tab: BrowserTab) -> List<u8> {
  tab.stored_file("studies/saved")?.body else panic("the study is saved")
}

// Returns each row under Readings, as "Fold 4.00 Counted", and turns to the stopwatch.
pub fn listed_readings(tab: BrowserTab) -> List<Text> {
  tab.click("Readings")
  cells = tab.texts(css(".readings tbody tr > :is(:nth-child(1), :nth-child(4), :nth-child(5))"))
  tab.click("Stopwatch")
  cells.chunks(3).map(it => it.join(" "))
}

// Returns those two figures from Results, and turns to the stopwatch.
pub fn observed_and_standard(tab: BrowserTab) -> List<Text> {
  tab.click("Results")
  figures = tab.texts(css(".ledger dl > :last-child dd")) + tab.texts(css(".standard .figure b"))
  tab.click("Stopwatch")
  figures
}

// Opens the results of three cycles. The readings that count are 4 and 6 seconds for Fold, 10 and
// 12 for Fill, 3 and 3 for Tape, and 20 for the chore. The watch ran for 99 seconds.
pub fn eventful_results() -> BrowserTab {
  var study = timed([
    (4s, :tap), (2s, :interruption), (15s, :tap), (8s, :tap), (3s, :tap),
    (8s, :fumble), (1s, :tap), (13s, :missed_tap), (2s, :tap),
    (0s, :chore(fetching)), (20s, :tap), (6s, :tap), (12s, :tap), (3s, :tap), (2s, :stop),
  ])
  study.name = "Mugs"
  study.job.change_task(changing_roll, it => it.is_removed = true)
  open_saved(study)
}
