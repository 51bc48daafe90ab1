// What a screen reader is told of the waits.
import test_tabs { BrowserTab, role }
import ./reading { Silence, step_to, text_of }
import ./speaker { Speaker }

with test_tabs, Speaker = Silence {}

// A screen reader speaks a status whose words have changed.
fn told_of(tab: BrowserTab, move: fn()) -> List<Text> {
  before = tab.texts(role(:status))
  move()
  tab.texts(role(:status)).filter(words => not before.has(words))
}

fn counts_told_of(tab: BrowserTab, move: fn()) -> List<Text> {
  told_of(tab, move).filter(words => not words.starts_with("Beat "))
}

test "beat by beat, each tap and each Backspace is announced with the waits that are left" {
  tab = step_to(2, address: "/?scene=3")
  var told = List<Text>()
  for key in ["space", "space", "space", "backspace", "backspace"] {
    told.append(counts_told_of(tab, () => tab.press(key)))
  }

  expect told == ["3 waits left", "2 waits left", "1 wait left", "2 waits left", "3 waits left"]
  expect text_of(tab, "#forecast") == "Beat 4: harmony, or harmony if you wait."
}
