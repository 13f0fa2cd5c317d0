// The screen on which a game is played.
import icons { Icon }
import ../art/birds { Hen }
import ../noises
import ../screens
import ../session
import ../taking_back
import ../turn
import ../words
import ./bench { Bench }
import ./coop { Coop }
import ./hand_view { HandView, Pile }
import ./nest_view { NestView }
import ./save_notice { SaveNotice }

pub view Board() {
  <main class="board">
    <header>
      <div class="title">
        if session.game.level is :one_table(factor) {
          <h1>"The {factor}s"</h1>
        } else {
          <h1 class="long">"Crack the Number Eggs"</h1>
        }
        <SaveNotice/>
      </div>
      <div class="tools">
        <TakeBack/>
        <button
          aria-label={if noises.is_muted { "Turn sound on" } else { "Turn sound off" }}
          on.click={noises.toggle_mute()}
        >
          <Icon name={if noises.is_muted { icons.volume_x } else { icons.volume_2 }}/>
        </button>
        <button on.click={screens.open_menu()}><Icon name={icons.house}/>"Menu"</button>
      </div>
    </header>
    <Coop seat={:first}/>
    <Coop seat={:second}/>
    <Speech/>
    <div class="middle"><NestView/></div>
    <Bench/>
    <div class="cards"><div class="hen"><Hen/></div><HandView/><Pile/></div>
  </main>
}

view TakeBack() {
  fn press(click_count: Int) {
    taking_back.press(click_count)

    // Show my cards would take the focus, and the next key would uncover a hand.
    Window.focus("take-back")
  }

  <button
    id="take-back"
    aria-disabled={not taking_back.can_take_back}
    on.click={press(event.click_count)}
    on.keydown.enter={if event.repeat { event.prevent_default() }}
  >
    <Icon name={icons.undo_2}/>"Take back"
  </button>
}

view Speech() {
  <div class="speech" role="status">
    if session.game.turns.last() is some(last) {
      <p class="news">{words.report(session.name_at(last.seat), last.deed)}</p>
    }
    <p class="prompt" key={turn.prompt}>{turn.prompt}</p>
  </div>
}
