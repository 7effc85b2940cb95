import test_tabs
import ./helpers

type Listener {}

Listener is Speaker {
  fn start(self, _note: Note, _delay: F64) {}
}

with test_tabs, Speaker = Listener {}

fn notes_heard() -> List<Note> { Speaker.start.calls.map(call => call.args.note) }

test "with sound on, the strike, each edge and the delivery are heard" {
  tab = helpers.open_game()
  helpers.play(tab, 90, 35)
  expect notes_heard() == [Noise.strike, :edge, :edge, :delivery].flat_map(notes_of)
  expect notes_heard().size == 7
}

test "with sound off, no note starts" {
  tab = helpers.open_game()
  tab.click("Sound")
  helpers.play(tab, 90, 35)
  expect tab.is_visible("Hole in one!") and notes_heard() == []
}

test "turning sound off while the ball rolls silences the rest of the putt" {
  tab = helpers.open_game()
  helpers.strike(tab, 90, 35)
  tab.click("Sound")
  helpers.let_ball_stop(tab)
  expect notes_heard() == notes_of(:strike)
}
