// What the square, the ticket and the hint show. That's the player's round, or during a look back,
// the step that it has reached.
import ./curve { Curves }
import ./game
import ./looking_back
import ./tug

pub live round = looking_back.current?.round() else game.play.round
pub live tangle = @round.tangle
pub live frame = looking_back.current?.frame() else game.play.frame()
pub live curves = tug.curves else Curves.of(@frame)

// The only picture that isn't the moves' own is a pull, and that's only of free lines.
tested claim tug.curves is none
  or (@tangle.fraction.top == 0 and not game.is_moving and not looking_back.is_open)

// A look back has no win, even at zero.
pub live win = if looking_back.is_open { none } else { game.play.win() }
pub live is_declared_free = @win is not none

// The workshop is generous.
pub live dumplings = game.puzzle?.dumplings_for(@round.steps.size) else 3
