// The two rules of Take back. Each compares several calls, so neither can be a claim of one.
part of round

// Taking a putt back leaves the round exactly as it was, and gives the aim that it was struck with.
// That aim then plays exactly the same shot, with the same result.
pub fn repeats_after_taking_back(round: Round, aim: Aim) -> ProofOnly<Bool> {
  claim result

  var played = copy round
  first_putt = played.putt(aim) else return proof_only(true)
  after_first = copy played
  struck_with = played.take_back()
  undone = copy played
  second_putt = played.putt(aim)
  proof_only(
    struck_with == some(aim)
      and identical(undone, round)
      and identical(second_putt, some(first_putt))
      and identical(played, after_first)
  )
}

pub type Move = putt(Aim) | take_back

// This always has a result, but a proof takes it to be none if the move panics.
pub fn after_move(round: Round, move: Move) -> Round? {
  var next = copy round
  match move {
    :putt(aim) => _ = next.putt(aim)
    :take_back => _ = next.take_back()
  }

  next
}

pub spec fn after_moves(start: Round, moves: [Move]) -> Round? {
  if moves.size == 0 { return start }
  after_move(try after_moves(start, moves[..moves.size - 1]), moves[moves.size - 1])
}

// The round after just these putts. It's none if any of them would be refused.
pub spec fn after_putts(start: Round, aims: [Aim]) -> Round? {
  if aims.size == 0 { return start }
  before = try after_putts(start, aims[..aims.size - 1])
  if before.is_delivered() { none } else { after_move(before, :putt(aims[aims.size - 1])) }
}

// The aims of the putts that were struck, and not taken back.
pub spec fn kept_aims(start: Round, moves: [Move]) -> [Aim] {
  if moves.size == 0 { return [] }
  earlier = kept_aims(start, moves[..moves.size - 1])
  match moves[moves.size - 1] {
    :putt(aim) => if after_putts(start, earlier + [aim]) is none {
      earlier
    } else {
      earlier + [aim]
    }
    :take_back => earlier[..max(earlier.size - 1, 0)]
  }
}

// However putts are struck and taken back, the round is just what the kept ones alone would make
// it.
pub proof fn only_kept_putts_count(start: Round, moves: [Move]) {
  require start.strokes() == 0

  spec aims = kept_aims(start, moves)
  claim if after_moves(start, moves) is some(round) {
    identical(after_putts(start, aims), some(round)) and round.strokes() == aims.size
  }

  if moves.size > 0 { only_kept_putts_count(start, moves[..moves.size - 1]) }
}
