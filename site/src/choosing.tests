// What outlasts a change of quarrel.
import test_tabs { BrowserTab, css, open_tab }
import ./reading { Silence, step_to, text_of }
import ./speaker { Speaker }

with test_tabs, Speaker = Silence {}

fn click_number(tab: BrowserTab, number: Int) { tab.click(css(".scene:nth-child({number})")) }

fn has_to_match(tab: BrowserTab, points: Int) -> Bool {
  text_of(tab, "#par") == "points · {points} to match"
}

test "a quarrel keeps its tunes when it's chosen again, and after a look at another" {
  tab = open_tab("/?scene=2&tunes=4242")
  click_number(tab, 2)
  expect has_to_match(tab, 280)
  click_number(tab, 5)
  expect has_to_match(tab, 385)
  click_number(tab, 2)
  expect has_to_match(tab, 280) and tab.address() == "/?scene=2&tunes=4242"
}

test "Next quarrel leads to the tunes that it last had" {
  tab = step_to(0, address: "/?scene=2&tunes=4242")
  click_number(tab, 1)
  tab.click("Start")
  for beat in 0..17 {
    if beat is 3 | 9 { tab.press("space") }
    tab.press("right")
  }

  tab.click("Next quarrel")
  expect text_of(tab, "#scene b") == "Who Leads" and has_to_match(tab, 280)
}
