// What outlasts a change of quarrel.
import random
import test_tabs { BrowserTab, css, open_tab }
import ./composer { compose }
import ./keys { note_name }
import ./listening { Silence }
import ./playing { step_on, step_to }
import ./quarrel { Quarrel }
import ./reading { drawn_notes, text_of }
import ./samples { waits_in }
import ./scenes { scenes }
import ./speaker { Speaker }

with test_tabs, Speaker = Silence {}

fn click_number(tab: BrowserTab, number: Int) { tab.click(css(".scene:nth-child({number})")) }

fn has_to_match(tab: BrowserTab, points: Int) -> Bool {
  text_of(tab, "#par") == "points · {points} to match"
}

test "a quarrel keeps its tunes when it's chosen again, and after a look at another" {
  tab = open_tab("/?scene=2&tunes=4242")
  click_number(tab, 2)
  expect has_to_match(tab, 280)
  click_number(tab, 5)
  expect has_to_match(tab, 385) and not tab.is_visible("Usual tunes")
  click_number(tab, 2)
  expect has_to_match(tab, 280) and tab.address() == "/?scene=2&tunes=4242"
}

test "Usual tunes brings them back, and then goes" {
  tab = step_to(2, address: "/?scene=2&tunes=4242")
  tab.click("Usual tunes")
  expect has_to_match(tab, 295) and tab.address() == "/?scene=2&tunes=11"
  expect not tab.is_visible("Usual tunes") and tab.is_focused("Start")
}

test "Usual tunes isn't offered when another seed has given the same ones" {
  expect compose(scenes[0].recipe, 24146) == compose(scenes[0].recipe, 11)
  expect not open_tab("/?tunes=24146").is_visible("Usual tunes")
}

test "Next quarrel leads to the tunes that it last had" {
  tab = step_to(0, address: "/?scene=2&tunes=4242")
  click_number(tab, 1)
  tab.click("Start")
  step_on(tab, 17, [3, 9])
  tab.click("Next quarrel")
  expect text_of(tab, "#scene b") == "Who Leads" and has_to_match(tab, 280)
}

test "Show cues stays as it was set, through new tunes and another quarrel" {
  tab = open_tab("/")
  expect tab.is_checked("Show cues")
  tab.click("Show cues")
  tab.click("New tunes")
  expect not tab.is_checked("Show cues") and tab.count(css(".cue")) == 0
  tab.click("Show cues")
  click_number(tab, 3)
  tab.click("New tunes")
  expect tab.is_checked("Show cues") and tab.count(css(".cue")) == 3
}

test "until Show cues is set, only the first quarrel has them" {
  tab = open_tab("/")
  click_number(tab, 3)
  expect not tab.is_checked("Show cues")
  click_number(tab, 1)
  expect tab.is_checked("Show cues")
}

type Move =
  | choose
  | choose_again
  | new_tunes
  | usual_tunes
  | play_a_little
  | win_and_go_on
  | switch_cues
  | reload

type Number = Int where 1 <= it <= 7

// A visit to the page, as README.md describes it. A quarrel that has no seed has its usual tunes.
type Visit { number: Number, seeds: Map<Int, Int>, cues: Bool? = none }

fn Visit.new(number: Number, seed: Int) -> Visit {
  Visit { number, seeds: Map.of([number], it => (it, seed)) }
}

fn Visit.seed(self) -> Int { @seeds.get(@number) else 11 }

fn Visit.quarrel(self) -> Quarrel { compose(scenes[@number - 1].recipe, @seed()) }

fn Visit.has_other_tunes(self) -> Bool { @quarrel() != Visit(@number, 11).quarrel() }

fn Visit.address(self) -> Text { "/?scene={@number}&tunes={@seed()}" }

// Only the address can say which tunes were dealt.
fn Visit.deal(edit self, tab: BrowserTab, button: Str) {
  before = @quarrel()
  tab.click(button)
  @seeds[@number] = tab.address().cut_last('=').1?.to_int() else panic("the address has no seed")
  expect @quarrel() != before
}

fn Visit.choose(edit self, tab: BrowserTab, number: Number) {
  click_number(tab, number)
  @number = number
}

fn Visit.win_and_go_on(edit self, tab: BrowserTab) {
  duet = @quarrel().original
  tab.click("Start")
  step_on(tab, duet.beats(), waits_in(duet))
  if @number == scenes.size {
    @deal(tab, "Encore")
  } else {
    tab.click("Next quarrel")
    @number += 1
  }
}

fn Visit.expect_on(self, tab: BrowserTab) {
  expect text_of(tab, "#scene b") == scenes[@number - 1].title
  expect drawn_notes(tab, "clarinet")
    == @quarrel().original.notes.map(pitch => "{note_name(pitch)}").join(" ")
  expect tab.address() == @address() and tab.is_visible("Start")
  expect tab.is_visible("Usual tunes") == @has_other_tunes()

  is_learning = @number == 1 and tab.count(css(".scene:first-child .won")) == 0
  shows_cues = @cues else is_learning
  expect tab.is_checked("Show cues") == shows_cues and (tab.count(css(".cue")) > 0) == shows_cues
  expect tab.value("Pace") == "stepwise" and tab.is_checked("Sound")
}

test "the tunes and the options change only when they're asked to, whatever the player does" {
  set_time_limit(120s)
  var rng = random.new(each(0..6))

  // With three quarrels, the player often comes back to one.
  first = [1, 5][rng.below(2)]
  var visit = Visit(first + 1, 4242)
  tab = open_tab(visit.address())
  tab.type("Pace", "Beat by beat")
  for _ in 0..24 {
    match Move.all[rng.below(Move.all.size)] {
      :choose => visit.choose(tab, first + rng.below(3))
      :choose_again => visit.choose(tab, visit.number)
      :new_tunes => visit.deal(tab, "New tunes")
      :usual_tunes => if visit.has_other_tunes() {
        tab.click("Usual tunes")
        visit.seeds[visit.number] = 11
      }
      :play_a_little => {
        tab.click("Start")
        tab.press("right")
        visit.choose(tab, first + rng.below(3))
      }
      :win_and_go_on => visit.win_and_go_on(tab)
      :switch_cues => {
        visit.cues = not tab.is_checked("Show cues")
        tab.click("Show cues")
      }
      :reload => {
        tab.reload()
        visit = Visit(visit.number, visit.seed())
      }
    }

    visit.expect_on(tab)
  }
}
