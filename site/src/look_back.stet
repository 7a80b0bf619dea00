// A look back over a round. It steps through a Play of its own, and gives out neither a Score nor a
// Win.
import ./knot { Knot, knot_of, tied, tied_in_two_parts }
import ./layout { Layout }
import ./pins { pins_for, pins_of }
import ./play { Play, moves_of, setup_of }
import ./round { Round }
import ./slips { Entry, cost_in_all, is_true_list, list_moves, moves_listed, to_go }
import ./solver { frees_the_knot, shortest_way }

pub table Way | title: Str {
  yours       | "Your moves"
  shortest    | "Shortest way"
}

pub type LookBack {
  pub readonly yours: List<Entry>,
  pub readonly shortest: List<Entry>,
  pub readonly way: Way,
  // This is the move after which the round couldn't be won, if there was one.
  pub readonly lost_at: Int?,
  shown: Play,
}
  claim is_true_list(@yours, setup_of(@shown.puzzle))
  claim is_true_list(@shortest, setup_of(@shown.puzzle))
  // The shortest way frees the puzzle in its fewest possible moves.
  claim @shown.puzzle is some(puzzle) and @shortest.size == puzzle.par
  claim tied(setup_of(@shown.puzzle) + moves_listed(@shortest)).top == 0
  // What's shown is the start of the way that's listed.
  claim @step() <= @listed().size and moves_of(@shown.round) == moves_listed(@listed())[..@step()]

// What the listed moves tie, up to the step that's shown.
spec fn LookBack.knot(self) -> Knot {
  tied(setup_of(@shown.puzzle) + moves_listed(@listed())[..@step()])
}

spec fn LookBack.is_of_same_round(self, other: LookBack) -> Bool {
  @shown.puzzle == other.shown.puzzle and @yours == other.yours and @shortest == other.shortest
}

spec fn LookBack.ways_agree_for(self, count: Int) -> Bool {
  count <= @yours.size
    and count <= @shortest.size
    and every i in 0..count { @yours[i].move == @shortest[i].move }
}

// The workshop has no slips, so only a puzzle that has a move can be looked back over.
pub fn has_look_back(play: Play) -> Bool {
  play.puzzle is not none and not play.round.steps.is_empty()
}

// Opens at rest just before the first slip, or at the start if there's none.
pub fn LookBack.of(play: Play) -> LookBack? {
  claim (result is none) == (play.order == :workshop or play.round.steps.is_empty())
  claim if result is some(look_back) {
    look_back.shown.order == play.order
      and moves_listed(look_back.yours) == moves_of(play.round)
      and look_back.way == :yours
      and not look_back.is_moving()
      and look_back.step() == (look_back.yours.find_where(entry => entry.cost != 0) else 0)
  }

  // The slips account for every move beyond the fewest possible.
  claim if result is some(look_back) and play.puzzle is some(puzzle) {
    cost_in_all(look_back.yours)
      == play.round.steps.size + to_go(knot_of(play.round.tangle)) - puzzle.par
  }

  if not has_look_back(play) { return none }
  shown = Play(play.order)
  puzzle = try shown.puzzle
  proof tied_in_two_parts(puzzle.setup, moves_of(play.round))
  proof tied_in_two_parts(setup_of(play.puzzle), moves_of(play.round))

  yours = list_moves(puzzle, play.round.moves())
  first_slip = yours.find_where(entry => entry.is_slip())
  way = shortest_way(puzzle.start.fraction)
  proof frees_the_knot(way, knot_of(puzzle.start))
  proof tied_in_two_parts(puzzle.setup, way)
  shortest = list_moves(puzzle, way)
  var look_back = LookBack { yours, shortest, way: :yours, lost_at: play.lost_at(), shown }

  look_back.go_to(first_slip else 0)
  look_back
}

pub fn LookBack.listed(self) -> [Entry] {
  if @way == :yours { @yours } else { @shortest }
}

// How many of the listed moves have been made.
pub fn LookBack.step(self) -> Int { @shown.round.steps.size }

pub fn LookBack.can_play_on(self) -> Bool { @way == :yours and @step() < @yours.size }

pub fn LookBack.round(self) -> read Round {
  claim knot_of(result.tangle) == @knot() and result.steps.size == @step()

  @shown.round
}

pub fn LookBack.frame(self) -> read Layout {
  claim if not @is_moving() { pins_of(result) == pins_for(@knot().crossings) }

  @shown.frame()
}

pub fn LookBack.is_moving(self) -> Bool { @shown.is_moving() }
pub fn LookBack.advance(edit self, seconds: F64) { @shown.advance(seconds) }
pub fn LookBack.skip_to_end(edit self) { @shown.skip_to_end() }

pub fn LookBack.forward(edit self) {
  claim @step() == min(old @step() + 1, @listed().size)
  claim @way == old @way and @is_of_same_round(old self)

  next = @listed().get(@step()) else return
  if not @shown.make(next.move) { panic("a listed move was refused") }
}

pub fn LookBack.back(edit self) {
  claim @step() == max(old @step() - 1, 0)
  claim @way == old @way and @is_of_same_round(old self)

  _ = @shown.undo()
}

// Goes straight there, with no film.
pub fn LookBack.go_to(edit self, step: Int) {
  require 0 <= step <= @listed().size
  claim @step() == step and not @is_moving()
  claim @way == old @way and @is_of_same_round(old self) and @shown.order == old @shown.order

  @shown.cut_back(min(step, @step()))
  while @step() < step { @shown.jump(@listed()[@step()].move) }
}

// Goes back to the last step that the two ways share, if it's past that.
pub fn LookBack.switch_to(edit self, way: Way) {
  claim @way == way and @is_of_same_round(old self)
  claim if way == old @way { @step() == old @step() }
  claim if way != old @way {
    @step() <= old @step()
      and @ways_agree_for(@step())
      and (@step() == old @step() or not @ways_agree_for(@step() + 1))
  }

  if way == @way { return }

  var shared = 0
  while shared < min(@step(), min(@yours.size, @shortest.size))
      and @yours[shared].move == @shortest[shared].move {
    shared += 1
  }

  if shared < @step() { @go_to(shared) }
  @way = way
}
