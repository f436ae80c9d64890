// A pretend player, for the page tests.
import test_tabs { BrowserTab, becomes_true, css, open_blank_tab, wait }
import ./acting/show { Note }
import ./sound/speaker { Speaker }

// This takes the place of the browser's audio, which only Chromium has.
pub data Ear {}

pub Ear is Speaker {
  fn wake(self) {}
  fn play(self, _note: Note) {}
  fn hush(self) {}
}

// Opens the page with this JSON as the saved notebook.
pub fn open_with(notebook: Str) -> BrowserTab {
  tab = open_blank_tab()
  tab.store(:local, "notebook", notebook)
  tab.set_frame_rate(20)
  tab.visit("/")
  tab
}

// Opens the page, and listens to her first phrase.
pub fn turn_with(notebook: Str) -> BrowserTab {
  tab = open_with(notebook)
  next_phrase(tab)
  tab
}

// Opens the page, and gives this answer to her first phrase.
pub fn answered(notebook: Str, taps: [Int]) -> BrowserTab {
  tab = turn_with(notebook)
  answer(tab, taps)
  tab
}

pub fn headline(tab: BrowserTab) -> Text { tab.texts(css(".headline")).join("") }
pub fn detail(tab: BrowserTab) -> Text { tab.texts(css(".detail")).join("") }

// The choice and her speed, as the page shows them.
pub fn speeds(tab: BrowserTab) -> List<Text> {
  tab.texts(css("[aria-pressed=true]")) + tab.texts(css(".her-speed b"))
}

// Where each line on the score leaves her beat and meets the player's thump, as percentages of the
// score's width.
pub fn ties(tab: BrowserTab) -> List<(F64, F64)> {
  List.filled_by(
    tab.count(css("line")),
    i => (place(tab, "line", i, "x1"), place(tab, "line", i, "x2")),
  )
}

// The percentage in an attribute, such as "12.5%" or "left: 12.5%", of the match at this index.
pub fn place(tab: BrowserTab, selector: Str, index: Int, name: Str) -> F64 {
  text = tab.attribute(css("{selector}:nth-child({index + 1} of {selector})"), name) else ""
  text.replace("left: ", "").cut('%').0.to_float() else panic("no percentage in {name}")
}

// Goes on to her next phrase, and listens to it.
pub fn next_phrase(tab: BrowserTab) {
  tab.press("space")
  await_turn(tab)
}

pub fn await_turn(tab: BrowserTab) {
  expect becomes_true(10s, () => headline(tab) == "Your turn.")
}

// Taps at these times, in milliseconds from now.
pub fn drum(tab: BrowserTab, times: [Int]) {
  var now = 0
  for time in times {
    wait(Duration.from_ms(time - now))
    tab.press("space")
    now = time
  }
}

// Drums, and then waits until there's a verdict and the button will go on from it.
pub fn answer(tab: BrowserTab, times: [Int]) {
  drum(tab, times)
  await_verdict(tab)
}

pub fn await_verdict(tab: BrowserTab) {
  expect becomes_true(
    10s,
    () => tab.texts(css("#pad span")) is ["Next"] | ["Hear the cure"] | ["Play our duet"],
  )
}

// The times of the thumps that she has played since this many notes had been played, counted from
// the first. It's for a file whose speaker is an Ear.
pub fn thumps_since(notes: Int) -> List<Int> {
  thumps =
    Speaker.play.calls[notes..].map(call => call.args.note).filter(note => note.sound == :thump)
  thumps.map(note => note.at - thumps[0].at)
}

// Goes on to her next phrase, and returns the times of its thumps.
pub fn hear_next(tab: BrowserTab) -> List<Int> {
  notes = Speaker.play.calls.size
  next_phrase(tab)
  thumps_since(notes)
}
