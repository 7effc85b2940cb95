// What the buttons and the keys can ask for.
import ./game
import ./hand
import ./rules/geometry { point }
import ./rules/parcels { Post, parcels }
import ./viewpoint

pub type Request =
  | putt_or_skip
  | swing(degrees: Int)
  | add_power(Int)
  | push(right: F64, down: F64)
  | find
  | replay
  | take_back
  | start_over
  | next_parcel
  | open(Size)
  | send_by(Post)
  | call_off

pub fn run(request: Request) {
  // Otherwise a pull could outlive its ball, and putt another when it's let go.
  if hand.hold is not none { return hand.call_off() }

  match request {
    :putt_or_skip => if game.phase == :aiming { game.putt() } else { game.skip() }
    :swing(degrees) => game.set_aim(game.aim.swung(degrees))
    :add_power(amount) => game.set_aim(game.aim.strengthened(amount))
    :push(right, down) => viewpoint.push(point(right, down))
    :find => viewpoint.find_other()
    :replay => game.replay()
    :take_back => if game.can_take_back {
      game.take_back()
      viewpoint.show_ball()
    }
    :start_over => {
      game.start_over()
      viewpoint.reset()
    }
    :next_parcel => open((game.number + 1) % parcels.size)
    :open(number) => open(number)
    :send_by(post) => {
      game.send_by(post)
      viewpoint.reset()
    }
    :call_off => {}
  }
}

fn open(number: Size) {
  game.open(number)
  viewpoint.reset()
}
