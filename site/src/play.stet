// An order that's being played: the round that's counted, and the reel that's drawn. They can only
// be changed together, here.
import ./fraction { Move }
import ./knot { knot_of, tied, tied_in_two_parts }
import ./layout { Layout }
import ./menu { Dish }
import ./order { Order, start_of }
import ./pins { pins_for, pins_of }
import ./puzzle { Puzzle, has_rope_to_finish }
import ./reel { Reel }
import ./round { Round }
import ./tangle { Tangle }

pub type Play {
  pub readonly order: Order,
  pub readonly puzzle: Puzzle?,
  pub readonly round: Round,
  reel: Reel,
}
  // The puzzle is the one that was ordered.
  claim (@puzzle is none) == (@order == :workshop) and tied(setup_of(@puzzle)) == start_of(@order)
  // The reel has played the setup and then the round's moves, and the round has what those tie.
  claim @reel.moves == setup_of(@puzzle) + moves_of(@round)
  claim knot_of(@round.tangle) == tied(@reel.moves)
  claim every i, step in @round.steps {
    knot_of(step.before) == tied(@reel.moves[..setup_of(@puzzle).size + i])
  }
  // No move was made on a puzzle that was already free.
  claim @order == :workshop or every step in @round.steps { step.before.fraction.top != 0 }

pub spec fn setup_of(puzzle: Puzzle?) -> [Move] {
  if puzzle is some(found) { found.setup } else { [] }
}

pub spec fn moves_of(round: Round) -> [Move] { round.steps.map(step => step.move) }

// Whether the moves fit in the rope, and never take a puzzle to zero.
spec fn is_unfinished(order: Order, moves: [Move]) -> Bool {
  every count in 0..=moves.size {
    knot = start_of(order).after_all(moves[..count])
    knot.crossings.size <= 30 and (order == :workshop or knot.top != 0)
  }
}

pub fn Play.new(order: Order) -> Play {
  claim result.order == order and result.round.steps.is_empty() and not result.is_moving()

  puzzle = order.puzzle()
  round = Round(puzzle?.start else Tangle())
  reel = Reel(puzzle?.setup else [])
  Play { order, puzzle, round, reel }
}

// The order at rest with these moves made. It's at its start instead if they need too much rope, or
// would free a puzzle.
pub fn Play.restored(order: Order, moves: [Move]) -> Play {
  claim result.order == order and not result.is_moving()
  claim moves_of(result.round) == (if is_unfinished(order, moves) { moves } else { [] })
  claim knot_of(result.round.tangle) == start_of(order).after_all(moves_of(result.round))

  // Whatever was kept, coming back never wins a puzzle.
  claim order == :workshop or result.round.tangle.fraction.top != 0

  start = Play(order)
  var play = copy start
  for i, move in moves {
    invariant play.order == order and play.puzzle == start.puzzle and not play.is_moving()
    invariant moves_of(play.round) == moves[..i] and is_unfinished(order, moves[..i])
    invariant not play.is_over()

    proof tied_in_two_parts(setup_of(start.puzzle), moves[..i + 1])
    if not play.round.tangle.allows(move) { return start }
    play.jump(move)
    if play.is_over() { return start }
  }

  play
}

// Whether `Play.restored` would keep these moves. This is far quicker, since it lays out no ropes.
pub fn can_restore(puzzle: Puzzle, moves: [Move]) -> Bool {
  claim result == is_unfinished(:special(puzzle), moves)

  var tangle = puzzle.start
  for i, move in moves {
    invariant knot_of(tangle) == tied(puzzle.setup + moves[..i])
    invariant is_unfinished(:special(puzzle), moves[..i])

    proof tied_in_two_parts(puzzle.setup, moves[..i + 1])
    if not tangle.allows(move) { return false }
    tangle.make(move)
    if tangle.is_free() { return false }
  }

  true
}

// A round that a player could have left unfinished is never dropped, and its moves lead back to it.
pub proof fn is_restored_as_it_was(left: Play) {
  require not left.is_over()
  claim is_unfinished(left.order, moves_of(left.round))
  claim knot_of(left.round.tangle) == start_of(left.order).after_all(moves_of(left.round))

  (setup, moves) = (setup_of(left.puzzle), moves_of(left.round))
  prove every count in 0..=moves.size {
    start_of(left.order).after_all(moves[..count]) == knot_of(
      if count < moves.size { left.round.steps[count].before } else { left.round.tangle }
    )
  } by {
    tied_in_two_parts(setup, moves[..count])
  }
}

pub fn Play.is_over(self) -> Bool { @order.is_over(@round.tangle) }

// Whether it's a puzzle that no moves could free with the rope that's left.
pub fn Play.is_lost(self) -> Bool {
  claim result == (@order != :workshop and not knot_of(@round.tangle).can_be_freed())

  @order != :workshop and not has_rope_to_finish(@round.tangle)
}

// The number of the move that lost it.
pub fn Play.lost_at(self) -> Int? {
  if not @is_lost() { return none }
  @round.steps.partition_point(step => has_rope_to_finish(step.before))
}

// Returns false if the move isn't allowed.
pub fn Play.make(edit self, move: Move) -> Bool {
  spec before = knot_of(old @round.tangle)
  claim result
    == (before.after(move).crossings.size <= 30 and (before.top != 0 or @order == :workshop))
  claim @order == old @order
  claim if result {
    moves_of(@round) == moves_of(old @round) + [move]
  } else {
    identical(self, old self)
  }

  if not @order.allows(move, @round.tangle) { return false }
  @reel.play(move, @round.tangle)
  @round.make(move)
  true
}

// Returns false if there's no move to take back.
pub fn Play.undo(edit self) -> Bool {
  claim result == not (old @round.steps).is_empty()
  claim @order == old @order
  claim if result {
    @round.steps == (old @round.steps)[..old @round.steps.size - 1]
  } else {
    identical(self, old self)
  }

  step = @round.undo() else return false
  @reel.rewind(step.move, step.before)
  true
}

// What an Undo is to bring back if this round is started over. A finished puzzle can't be brought
// back.
pub fn Play.set_aside(self) -> Play? {
  claim (result is none) == (@order != :workshop and @round.tangle.fraction.top == 0)
  claim if result is some(aside) {
    aside.order == @order and aside.round == @round and not aside.is_moving()
  }

  if @is_over() { return none }
  var aside = copy self
  aside.skip_to_end()
  aside
}

// Leaves the round as `make` would, with no film to show.
pub fn Play.jump(edit self, move: Move) {
  require @order.allows(move, @round.tangle)
  claim @order == old @order and @puzzle == old @puzzle and @is_moving() == old @is_moving()
  claim moves_of(@round) == moves_of(old @round) + [move]

  @reel.jump(move, @round.tangle)
  @round.make(move)
}

// Leaves the round at rest, as Undos would that took back every move after the first `count`.
pub fn Play.cut_back(edit self, count: Int) {
  require 0 <= count <= @round.steps.size
  claim @order == old @order and @puzzle == old @puzzle and not @is_moving()
  claim @round.steps == (old @round.steps)[..count]

  @reel.cut_back((@puzzle?.setup.size else 0) + count)
  @round.cut_back(count)
}

pub fn Play.is_moving(self) -> Bool { @reel.is_playing() }

pub fn Play.frame(self) -> read Layout {
  claim if not @is_moving() { pins_of(result) == pins_for(@round.tangle.crossings) }

  @reel.frame()
}

pub fn Play.advance(edit self, seconds: F64) {
  claim @order == old @order and @round == old @round

  @reel.advance(seconds)
}

pub fn Play.skip_to_end(edit self) {
  claim @order == old @order and @round == old @round and not @is_moving()

  @reel.skip_to_end()
}

// A dish that has been freed, and the moves that it took. Only `Play.score` makes one, and nothing
// else can be recorded.
pub type Score { pub readonly dish: Dish, pub readonly moves: Int }

pub fn Play.score(self) -> Score? {
  claim (result is not none) == (@order is :dish(_) and @round.tangle.fraction.top == 0)
  claim if result is some(score) {
    @order == :dish(score.dish) and score.moves == @round.steps.size
  }

  // Nobody beats the fewest possible.
  claim if result is some(score) { @puzzle is some(puzzle) and score.moves >= puzzle.par }

  proof tied_in_two_parts(setup_of(@puzzle), moves_of(@round))
  :dish(dish) = @order else return none
  if @round.tangle.is_free() { Score { dish, moves: @round.steps.size } } else { none }
}

// The news that the lines are free. Only `Play.win` makes one, and the verdict can't be drawn
// without it.
pub type Win { pub readonly moves: Int }

// The news waits until the drawing has caught up with the moves.
pub fn Play.win(self) -> Win? {
  spec is_zero = tied(setup_of(@puzzle) + moves_of(@round)).top == 0
  claim (result is not none) == (is_zero and not @is_moving())
  claim if result is some(win) { win.moves == @round.steps.size }

  if @round.tangle.is_free() and not @is_moving() { Win { moves: @round.steps.size } } else { none }
}
