import test_tabs { BrowserTab, css, open_blank_tab, open_tab, wait }
import ./listening { Silence }
import ./playing { follow_cues, play_to, step_on }
import ./reading { drawn_verdicts, restored }
import ./scenes { scenes }
import ./speaker { Speaker }

with test_tabs, Speaker = Silence {}

fn drawn_stars(tab: BrowserTab) -> List<Int> {
  List.filled_by(7, index => tab.count(css(".scene:nth-child({index + 1}) .won")))
}

fn win(tab: BrowserTab) {
  follow_cues(tab)
  tab.click("Stop playback")
}

test "stars go to the quarrel where they were won, and to no other" {
  set_time_limit(120s)
  won = each(0..7)
  tab = open_tab("/")
  tab.click(css(".scene:nth-child({won + 1})"))
  win(tab)
  expected = List.filled_by(7, index => if index == won { 3 } else { 0 })
  expect drawn_stars(tab) == expected
  expect drawn_stars(open_tab("/")) == expected
}

test "two tabs that play at once keep each other's stars" {
  first = open_tab("/")
  second = open_tab("/?scene=2&tunes=5")
  first.type("Pace", "Beat by beat")
  first.click("Start")
  step_on(first, 16, [4, 10])
  win(second)
  step_on(first, 1, [])
  expect drawn_stars(first) == [2, 3, 0, 0, 0, 0, 0]
  expect drawn_stars(second) == [2, 3, 0, 0, 0, 0, 0]
}

test "leaving a quarrel before its end earns no star, there or in the next" {
  tab = play_to(3)
  tab.press("space")
  wait(6s)
  tab.press("space")
  wait(7s)
  expect drawn_verdicts(tab) == restored
  tab.click(css(".scene:nth-child(2)"))
  wait(5s)
  expect drawn_stars(tab) == [0, 0, 0, 0, 0, 0, 0]
}

test "stars that were saved earlier stay with their quarrels" {
  tab = open_blank_tab()
  tab.store(:local, "progress", `{"best":[[6,1],[2,3]]}`)
  tab.visit("/")
  expect drawn_stars(tab) == [0, 0, 3, 0, 0, 0, 1]

  // They're saved by position, so moving a quarrel in the program would give it another's stars.
  expect scenes.map(scene => scene.title).join(", ")
    == "The Last Reed, Who Leads, That Oboe, The Shortcut, Your Mother, The Solo, The Last Word"
}

// A first visit, but for the bests that the browser has saved.
fn open_with_bests(bests: [Str]) -> BrowserTab {
  entries = List.filled_by(bests.size, index => "[{index},{bests[index]}]")
  tab = open_blank_tab()
  tab.store(:local, "progress", "\{\"best\":[{entries.join(",")}]}")
  tab.visit("/")
  tab
}

fn expect_stars(tab: BrowserTab, expected: [Int]) {
  expect drawn_stars(tab) == expected
  for index, count in expected {
    expect tab.name_of(css(".scene:nth-child({index + 1}) .stars")) == "{count} of 3 stars"
  }
}

test "a saved best outside 0 to 3 counts as none, and a star can be won there" {
  set_time_limit(120s)
  tab = open_with_bests(["99", "-4", "2"])
  expect_stars(tab, [0, 0, 2, 0, 0, 0, 0])
  expect tab.count(css(".cue")) == 2
  tab.type("Pace", "Beat by beat")
  tab.click("Start")
  step_on(tab, 17, [3])
  tab.reload()
  expect_stars(tab, [1, 0, 2, 0, 0, 0, 0])
}

test "whatever one quarrel's best has become, the others keep theirs, even after a save" {
  set_time_limit(120s)
  damage = each("4", "-1", "3.5", "1e30", "-99999999999999999999", "null", `"3"`)
  tab = open_with_bests(["0", "1", damage, "3"])
  expect_stars(tab, [0, 1, 0, 3, 0, 0, 0])
  win(tab)
  tab.reload()
  expect_stars(tab, [3, 1, 0, 3, 0, 0, 0])
}

test "saved stars and settings that are nonsense count as a first visit, and are saved afresh" {
  set_time_limit(120s)
  tab = open_blank_tab()
  for key in ["progress", "settings"] { tab.store(:local, key, "nonsense") }
  tab.visit("/")
  expect tab.value("Pace") == "normal" and tab.is_checked("Sound") and tab.is_checked("Show cues")
  expect_stars(tab, [0, 0, 0, 0, 0, 0, 0])

  tab.type("Pace", "Beat by beat")
  tab.click("Start")
  step_on(tab, 17, [3])
  tab.reload()
  expect tab.value("Pace") == "stepwise" and not tab.is_checked("Show cues")
  expect_stars(tab, [1, 0, 0, 0, 0, 0, 0])
}
