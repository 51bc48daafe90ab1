// What a screen reader is told of the waits.
import random
import test_tabs { BrowserTab, css, role }
import ./listening { Silence }
import ./playing { play_to, step_to }
import ./reading { text_of }
import ./speaker { Speaker }

with test_tabs, Speaker = Silence {}

// A screen reader speaks a status whose words have changed.
fn told_of(tab: BrowserTab, move: fn()) -> List<Text> {
  before = tab.texts(role(:status))
  move()
  tab.texts(role(:status)).filter(words => not before.has(words))
}

fn counts_told_of(tab: BrowserTab, move: fn()) -> List<Text> {
  told_of(tab, move).filter(words => not words.starts_with("Beat "))
}

test "beat by beat, each tap and each Backspace is announced with the waits that are left" {
  tab = step_to(2, address: "/?scene=3")
  var told = List<Text>()
  for key in ["space", "space", "space", "backspace", "backspace"] {
    told.append(counts_told_of(tab, () => tab.press(key)))
  }

  expect told == ["3 waits left", "2 waits left", "1 wait left", "2 waits left", "3 waits left"]
  expect text_of(tab, "#forecast") == "Beat 4: harmony, or harmony if you wait."
}

type Move = tap | big_button | hold_through_beat | backspace | take_back_button | next_beat

// A hold is several events, since its press and the end of each beat may spend a wait.
fn make_move(tab: BrowserTab, move: Move) {
  match move {
    :tap => expect_change_told(tab, () => tab.press("space"))
    :big_button => expect_change_told(tab, () => tab.press_in("Hold to wait", "enter"))
    :hold_through_beat => {
      expect_change_told(tab, () => tab.key_down("space"))
      for _ in 0..2 { make_move(tab, :next_beat) }
      expect_change_told(tab, () => tab.key_up("space"))
    }
    :backspace => expect_change_told(tab, () => tab.press("backspace"))
    :take_back_button => expect_change_told(tab, () => tab.press_in("Take back a wait", "enter"))
    :next_beat => expect_change_told(tab, () => tab.press("right"))
  }
}

fn expect_change_told(tab: BrowserTab, event: fn()) {
  before = tab.count(css(".spent"))
  told = counts_told_of(tab, event)
  spent = tab.count(css(".spent"))
  if spent == before {
    expect told.is_empty()
  } else {
    expect told == ["{(10 - spent).with_noun("wait", "waits")} left"]
  }
}

test "whatever spends a wait or takes one back is announced, and no count is otherwise" {
  set_time_limit(120s)
  var rng = random.new(each(0..4))
  tab = step_to(0, address: "/?scene=7")
  for _ in 0..20 { make_move(tab, Move.all[rng.below(Move.all.size)]) }
}

test "at a clocked pace, nothing is spoken over the music" {
  tab = play_to(0)
  expect told_of(tab, () => tab.press("space")).is_empty()
  tab.type("Pace", "Beat by beat")
  expect counts_told_of(tab, () => tab.press("backspace")) == ["2 waits left"]
}
