import site
import widgets/toasts
import ./board { Board }
import ./browser_store
import ./controls { LostNotice, MoveButtons, Tools }
import ./game
import ./hint { Hint, HintButton }
import ./keys
import ./look_back { LookBack }
import ./look_back_panel { LookBackButton, LookBackPanel }
import ./looking_back
import ./market { Lanterns }
import ./number_box { NumberBox }
import ./play { Play }
import ./shown
import ./square { Square }
import ./ticket { Ticket }
import ./tug
import ./verdict { Verdict }
import ./workshop { Workshop }

// Filming a twist or a pull takes hundreds of steps of physics, which Wasm does several times
// faster.
const config = site.Config { wasm: ["site/src/film", "site/src/pull"] }

// Saving a score takes a Score, which only a dish at zero gives. Rounds have keys of their own.
claim never uses Storage.set except [game.save_score, browser_store.put]

// Only a move saves a score, so opening a round can't.
claim never uses game.save_score except [game.make]

// Looking back keeps nothing. Of these, a move, an Undo and Start over do nothing in a look back.
claim never uses browser_store.put except [
  game.make,
  game.undo,
  game.start_over,
  game.play_on,
  game.tie,
  game.serve,
  game.arrive,
]

// Nothing else puts another round in place of the player's.
claim never uses game.begin except [game.serve, game.arrive, game.start_over, game.undo, game.tie]

// These functions' claims keep a pull to free lines, and nothing on the page goes around them.
claim never uses tug.pull except [game.pull_tight]

// A LookBack moves a Play of its own, which is never pulled.
claim never uses Play.make except [game.make_and_show, LookBack.forward]
claim never uses Play.undo except [game.undo, LookBack.back]
claim never uses Play.jump except [Play.restored, LookBack.go_to]
claim never uses Play.cut_back except [game.play_on, LookBack.go_to]

view Page() {
  <main class="dark" class.is_looking_back={looking_back.is_open} on.keydown={keys.press(event)}>
    <Lanterns/>
    <header id="title">
      <h1>"Untangle the " <em>"Dumpling Lines"</em></h1>
      <p>"Make two separate lines, left to right, in few moves."</p>
    </header>
    <LostNotice/>
    <div class="stage"><Square/></div>
    <div class="side">
      <Ticket/>
      if looking_back.current is some(look_back) {
        <LookBackPanel look_back={look_back}/>
      } else if shown.win is some(win) and game.puzzle is some(puzzle) {
        <Verdict win={win} par={puzzle.par}/>
      } else {
        <MoveButtons/>
      }
      <Tools><HintButton/><LookBackButton/></Tools>
      if game.order == :workshop {
        <Workshop/>
        <NumberBox/>
      }
      <Hint/>
      <Board/>
    </div>
    <toasts.ToastList/>
  </main>
}
