import random
import test_tabs { BrowserTab, css, open_tab, wait }
import ./keys { note_name }
import ./listening { Silence, played }
import ./playing { play_to }
import ./reading { text_of }
import ./speaker { Speaker }

with test_tabs, Speaker = Silence {}

type Move = tap | hold | let_go | pause_and_resume | step_by_hand | start_over | take_back | bounce

// The first scene, as README.md describes the game. A "-" in `clarinet` is a wait.
type Model {
  bassoon: List<Text> = names("C E G B A A E G A A E G F A G G C"),
  clarinet: List<Text> = names("E C D G F G E C A G A C D B C"),
  beat: Int = -3,
  waits: Int = 2,
  is_holding: Bool = false,
}

fn names(tune: Str) -> List<Text> { tune.words().list().map(name => "{name}") }

fn Model.wait(edit self) {
  if @waits == 0 or @clarinet.get(@beat) is none { return }
  @waits -= 1
  @clarinet.insert(@beat + 1, "-")
}

fn Model.take_back(edit self) {
  latest = @clarinet.find_last_where(name => name == "-") else return
  if latest <= @beat { return }
  @waits += 1
  _ = @clarinet.remove(latest)
}

fn Model.pass_beat(edit self) {
  if @is_holding and @clarinet.get(@beat + 1) != "-" { @wait() }
  @beat += 1
}

fn Model.beats_left(self) -> Int { @bassoon.size - 1 - @beat }

fn Model.notes(self) -> Text {
  low = @bassoon.get(@beat) else return ""
  if @beat >= @clarinet.size { return low }

  high = @clarinet[..=@beat].last_where(name => name != "-") else panic("a wait follows a note")
  "{low} | {high}"
}

fn Model.waits_on_note(self) -> Int {
  if @clarinet.get(@beat) is none { return 0 }

  var first = @beat, last = @beat
  while @clarinet[first] == "-" { first -= 1 }
  while @clarinet.get(last + 1) == "-" { last += 1 }

  last - first
}

// Makes a move on both the page and the model, and stops in the middle of a beat.
fn make_move(tab: BrowserTab, edit model: Model, move: Move) {
  match move {
    :tap => {
      make_move(tab, edit model, :hold)
      make_move(tab, edit model, :let_go)
    }
    :hold => if not model.is_holding {
      tab.key_down("space")
      model.wait()
      model.is_holding = true
    }
    :let_go => if model.is_holding {
      tab.key_up("space")
      model.is_holding = false
    }
    :pause_and_resume => {
      tab.press("escape")
      make_move(tab, edit model, :let_go)
      wait(2s)
      expect_agreement(tab, model)
      tab.press("enter")
      wait(500ms)
    }
    :step_by_hand => if model.beats_left() > 0 {
      tab.type("Pace", "Beat by beat")
      wait(2s)
      tab.press("right")
      model.pass_beat()
      tab.type("Pace", "Normal")
      wait(500ms)
    }
    :start_over => {
      make_move(tab, edit model, :let_go)
      tab.press_in("Start over", "enter")
      model = Model {}
      wait(500ms)
    }
    :take_back => {
      tab.press("backspace")
      model.take_back()
    }
    :bounce => for part in [Move.tap, :tap, :take_back] { make_move(tab, edit model, part) }
  }

  expect_agreement(tab, model)
}

fn listen(tab: BrowserTab, edit model: Model, beats: Int) {
  for _ in 0..min(beats, model.beats_left()) {
    wait(1s)
    model.pass_beat()
    expect_agreement(tab, model)
  }
}

fn expect_agreement(tab: BrowserTab, model: Model) {
  expect text_of(tab, ".note.now text") == model.notes()
  expect text_of(tab, "#waits") == "{model.waits.with_noun("wait", "waits")} left"
  expect tab.count(css(".clarinet .now circle")) == model.waits_on_note()
  if model.beat >= 0 { expect last_heard() == model.notes() }
}

fn last_heard() -> Text {
  sounding = played().last() else return ""
  low = note_name(sounding.bassoon.pitch)
  if sounding.clarinet is some(tone) { "{low} | {note_name(tone.pitch)}" } else { low }
}

test "the same note is lit, heard and held, whatever the player does" {
  set_time_limit(120s)
  var rng = random.new(each(0..16))
  tab = play_to(-1)
  var model = Model { beat: -1 }
  for _ in 0..12 {
    make_move(tab, edit model, Move.all[rng.below(Move.all.size)])
    listen(tab, edit model, rng.below(5))
  }
}

test "after an interruption in the middle of a piece, a wait holds the note that's sounding" {
  set_time_limit(120s)
  tab = play_to(3)
  var model = Model { beat: 3 }
  make_move(tab, edit model, each(:pause_and_resume, :step_by_hand, :start_over))
  listen(tab, edit model, 4 - model.beat)
  make_move(tab, edit model, :tap)
  listen(tab, edit model, 12)
  expect model.clarinet.join(" ") == "E C D G F - G E C A G A C D B C"
}

fn options(tab: BrowserTab) -> (Text, Bool, Bool, Text) {
  (tab.value("Pace"), tab.is_checked("Show cues"), tab.is_checked("Sound"), tab.address())
}

test "each of the game's keys does its job, and no other, whichever control has the focus" {
  set_time_limit(120s)
  tab = open_tab("/")
  tab.type("Pace", "Beat by beat")
  tab.click("Start")
  var model = Model { beat: 0 }
  before = options(tab)

  tab.focus(css(".scene:first-child"))
  for _ in 0..each(0..tab.count(css("button, select, input, a"))) { tab.press("tab") }

  tab.press("right")
  model.pass_beat()
  expect_agreement(tab, model)
  make_move(tab, edit model, :tap)
  make_move(tab, edit model, :take_back)
  tab.press("escape")
  expect tab.is_visible("Resume") and options(tab) == before
}
