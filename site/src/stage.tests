import test_tabs { css, wait }
import ./listening { Silence }
import ./playing { play_through, play_to, step_to }
import ./reading { text_of }
import ./speaker { Speaker }

with test_tabs, Speaker = Silence {}

test "they act out a wait, a sigh and a clash" {
  tab = play_to(3)
  tab.press("space")
  wait(1s)
  expect tab.name_of(css(".pair svg")) == "A calm bassoon and a patient clarinet"
  wait(1s)
  expect text_of(tab, ".speech span") == "Ahh. | Ahh."
  wait(1s)
  expect tab.name_of(css(".pair svg")) == "A calm bassoon and a calm clarinet"
  wait(9s)
  expect tab.name_of(css(".pair svg")) == "A cross bassoon and a cross clarinet"
}

test "the bassoon gets to finish its sentence when there's peace" {
  expect text_of(play_through([3, 9]), ".left span") == "…because I was soaking it for you."
}

test "it doesn't when there's only a truce" {
  expect text_of(play_through([3, 12]), ".left span") == "You never let me finish."
}

test "the bassoon is left alone as the forecast says, and calls out until a pause" {
  tab = step_to(14)
  expect text_of(tab, "#forecast") == "Beat 16: alone, or clash if you wait."
  tab.press("right")
  expect text_of(tab, "#forecast") == "Beat 17: alone."
  expect text_of(tab, ".left span") == "…Hello?" and tab.count(css(".right .speech")) == 0
  tab.press("escape")
  expect tab.count(css(".speech")) == 0
}
