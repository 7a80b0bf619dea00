// A look back over a round. It steps through a Play of its own, and gives out neither a Score nor a
// Win.
import ./knot { knot_of, tied }
import ./layout { Layout }
import ./pins { pins_for, pins_of }
import ./play { Play, moves_of, setup_of }
import ./round { Round }
import ./slips { Entry, is_true_list, list_moves, moves_listed, to_go, total_cost }
import ./solver { shortest_way }

pub table Way | title: Str {
  yours       | "Your moves"
  shortest    | "Shortest way"
}

pub type Replay {
  pub readonly yours: List<Entry>,
  pub readonly shortest: List<Entry>,
  pub readonly way: Way,
  // This is the move after which the round couldn't be won, if there was one.
  pub readonly lost_at: Int?,
  shown: Play,
}
  claim is_true_list(@yours, setup_of(@shown.puzzle))
  claim is_true_list(@shortest, setup_of(@shown.puzzle))
  // What's shown is the start of the way that's listed.
  claim @step() <= @listed().size and moves_of(@shown.round) == moves_listed(@listed())[..@step()]

// The workshop has no slips, so only a puzzle that has a move can be looked back over.
pub fn can_replay(play: Play) -> Bool {
  play.puzzle is not none and not play.round.steps.is_empty()
}

// Opens at rest just before the first slip, or at the start if there's none.
pub fn Replay.of(play: Play) -> Replay? {
  puzzle = try play.puzzle
  if not can_replay(play) { return none }

  yours = list_moves(puzzle, play.round.steps.map(step => step.move))
  first_slip = yours.find_where(entry => entry.is_slip())
  shortest = list_moves(puzzle, shortest_way(puzzle.start.fraction))
  var replay = Replay { yours, shortest, way: :yours, lost_at: play.lost_at(), shown: Play(play.order) }
  replay.go_to(first_slip else 0)
  replay
}

pub fn Replay.listed(self) -> [Entry] {
  if @way == :yours { @yours } else { @shortest }
}

// How many of the listed moves have been made.
pub fn Replay.step(self) -> Int { @shown.round.steps.size }

pub fn Replay.can_play_on(self) -> Bool { @way == :yours and @step() < @yours.size }

pub fn Replay.round(self) -> read Round { @shown.round }
pub fn Replay.frame(self) -> read Layout { @shown.frame() }
pub fn Replay.is_moving(self) -> Bool { @shown.is_moving() }
pub fn Replay.advance(edit self, seconds: F64) { @shown.advance(seconds) }
pub fn Replay.skip_to_end(edit self) { @shown.skip_to_end() }

pub fn Replay.forward(edit self) {
  next = @listed().get(@step()) else return
  if not @shown.make(next.move) { panic("a listed move was refused") }
}

pub fn Replay.back(edit self) { _ = @shown.undo() }

// Goes straight there, with no film.
pub fn Replay.go_to(edit self, step: Int) {
  require 0 <= step <= @listed().size

  @shown.cut_back(min(step, @step()))
  while @step() < step { @shown.jump(@listed()[@step()].move) }
}

// Goes back to the last step that the two ways share, if it's past that.
pub fn Replay.switch_to(edit self, way: Way) {
  if way == @way { return }

  var shared = 0
  while shared < min(@step(), min(@yours.size, @shortest.size))
      and @yours[shared].move == @shortest[shared].move {
    shared += 1
  }

  if shared < @step() { @go_to(shared) }
  @way = way
}
