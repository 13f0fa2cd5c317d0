import ./art/scenery { Scenery }
import ./charts
import ./game { Game }
import ./noises
import ./session
import ./speaker { Speaker, WebAudio }
import ./views/board { Board }
import ./views/chart_view { ChartView }
import ./views/question { Question }
import ./views/results { Results }
import ./views/welcome { Welcome }

with Speaker = WebAudio {}

// No handler or task plays a move that it hasn't seen accepted in a preview.
claim before session.play(move) { Game.preview(move: move) returned some(_) }

// Nothing else saves a game. The first two go by Record's rules, and the third by the question.
claim never uses Storage.set except [
  session.play,
  session.deal,
  session.start_over,
  noises.toggle_mute,
  charts.count_try,
  charts.note_hint,
]

claim never uses session.start_over except [Question]

view Page() {
  <div class="farm light">
    <Scenery/>
    if session.is_in_menu { <Welcome/> }
    if session.is_on_board {
      if session.game.is_over() { <Results/> } else { <Board/> }
    }
    if session.is_chart_open { <ChartView/> }
    if session.is_asking { <Question/> }
  </div>
}
