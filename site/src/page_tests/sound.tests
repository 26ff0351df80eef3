// What the player hears.
import test_tabs { css, open_tab, wait }
import ../helpers/player { drawn_at, engine_at, news, pull, square }
import ../motion { Cue }
import ../sound { Speaker }

type Ear {}

Ear is Speaker {
  fn play(self, _cue: Cue) {}
}

with test_tabs, Speaker = Ear {}

fn heard() -> List<Cue> { Speaker.play.calls.map(call => call.args.cue) }

test "each move is heard, and only the winning one ends with the whistle" {
  tab = open_tab("/")
  pull(tab, "d1")
  expect heard() == []
  pull(tab, "c2 e5")
  expect heard().filter(cue => cue != :chuff)
    == [Cue.lift, :clack, :thud, :lift, :clack, :thud, :bell, :whistle]

  // The train chuffs twice for each of the four tiles that it runs.
  expect heard().count(cue => cue == :chuff) == 8
}

test "nothing is heard while the sound is off, even from a move that had begun" {
  tab = open_tab("/")
  tab.click(square("c2"))
  tab.click("Sound")
  wait(5s)
  pull(tab, "e5")
  expect heard() == [Cue.lift]
  tab.click("Play it again")
  tab.click("Sound")
  tab.click(square("c2"))
  expect heard() == [Cue.lift, :lift]
}

test "with reduced motion, a move is over at once, and a win is still heard" {
  tab = open_tab("/")
  tab.set_reduced_motion(true)
  tab.click(square("e5"))
  expect drawn_at(tab, 32) == "translate(250.0 250.0)"
  expect engine_at(tab) == "translate(350.0 250.0) rotate(0.0)"
  expect news(tab) == "The train ran 2 tiles."
  tab.click(square("c2"))
  expect tab.count(css(".arrival .lit")) == 3 and heard() == [Cue.lift, :lift, :whistle]
}

test "the sound stays off once it's turned off" {
  tab = open_tab("/")
  expect tab.attribute("Sound", "aria-pressed") == "true"
  tab.click("Sound")
  tab.reload()
  expect tab.attribute("Sound", "aria-pressed") == "false"
}
