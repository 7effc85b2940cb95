import test_tabs { wait }
import ./helpers

type Listener {}

Listener is Speaker {
  fn start(self, _note: Note, _delay: F64) {}
  fn hush(self) {}
}

with test_tabs, Speaker = Listener {}

fn notes_heard() -> List<Note> { Speaker.start.calls.map(call => call.args.note) }

test "with sound on, the strike, each edge and the delivery are heard" {
  tab = helpers.open_game()
  helpers.play(tab, 90, 35)
  expect notes_heard() == [Noise.strike, :edge, :edge, :delivery].flat_map(notes_of)
  expect notes_heard().size == 7
}

test "with sound off, no note starts" {
  tab = helpers.open_game()
  tab.click("Sound")
  helpers.play(tab, 90, 35)
  expect tab.is_visible("Hole in one!") and notes_heard() == []
}

test "turning sound off while the ball rolls silences the rest of the putt" {
  tab = helpers.open_game()
  helpers.strike(tab, 90, 35)
  tab.click("Sound")
  helpers.let_ball_stop(tab)
  expect notes_heard() == notes_of(:strike)
}

test "a postmark thumps as it's reached and in a replay, and a stamp too soon doesn't chime" {
  tab = helpers.open_registered()
  helpers.play(tab, 90, 35)
  expect notes_heard() == [Noise.strike, :edge, :thump, :edge].flat_map(notes_of)
  tab.click("Replay")
  helpers.let_ball_stop(tab)
  expect notes_heard()[4..] == [Noise.edge, :thump, :edge].flat_map(notes_of)
}

test "a registered hole in one has three thumps and a chime, but only with sound on" {
  tab = helpers.open_registered()
  has_sound = each(true, false)
  if not has_sound { tab.click("Sound") }
  helpers.play(tab, 49, 95)
  expected = [Noise.strike, :thump, :thump, :thump, :delivery].flat_map(notes_of)
  expect notes_heard().filter(note => note != notes_of(:edge)[0])
    == if has_sound { expected } else { [] }
}

test "the postmarks that are skipped past make no thump" {
  tab = helpers.open_registered()
  helpers.play_quickly(tab, 270, 100)
  expect helpers.route_states(tab) == "collected next later"
  expect not notes_heard().has(notes_of(:thump)[0])
}

test "Take back hushes a roll or a replay, and no more is heard of it or of the putt before" {
  tab = helpers.open_registered()
  helpers.play_quickly(tab, 90, 2)
  if each(false, true) {
    helpers.play_quickly(tab, 48, 95)
    tab.click("Replay")
  } else {
    helpers.strike(tab, 48, 95)
  }

  wait(1s)
  heard = notes_heard()
  expect tab.is_visible("Skip ahead") and Speaker.hush.calls.size == 0
  tab.click("Take back")
  expect Speaker.hush.calls.size == 1
  wait(5s)
  expect notes_heard() == heard
}

test "a winning putt that's taken back as it rolls doesn't chime, and the next putt is heard" {
  tab = helpers.open_game()
  helpers.strike(tab, 90, 35)
  tab.press("u")
  wait(4s)
  helpers.play(tab, 90, 16)
  expect notes_heard() == [Noise.strike, :strike, :edge].flat_map(notes_of)
}
