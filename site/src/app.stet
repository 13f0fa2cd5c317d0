import ./art/scenery { Scenery }
import ./chart { Chart }
import ./charts
import ./game { Game }
import ./noises
import ./opponent { Opponent }
import ./screens
import ./session
import ./speaker { Speaker, WebAudio }
import ./views/board { Board }
import ./views/chart_view { ChartView }
import ./views/question { ClearQuestion, Question }
import ./views/results { Results }
import ./views/welcome { Welcome }

with Speaker = WebAudio {}

// No handler or task plays a move that it hasn't seen accepted in a preview.
claim before session.save_move(move) { Game.preview(move: move) returned some(_) }

// Nothing else saves a game or a chart. Each goes by Record's rules or Chart's, or by a question.
claim never uses Storage.set except [
  session.save_move,
  session.save_take_back,
  session.save_deal,
  session.overwrite_game,
  noises.toggle_mute,
  charts.count_wrong_try,
  charts.count_capture,
  charts.note_hint,
  charts.clear,
]

claim never uses session.overwrite_game except [Question]
claim never uses session.save_take_back except [Board]
claim never uses Chart.clear except [ClearQuestion]

view Page() {
  <div class="farm light">
    <Scenery/>
    <Opponent/>
    if screens.is_in_menu { <Welcome/> }
    if screens.is_on_board {
      if session.game.is_over() { <Results/> } else { <Board/> }
    }
    if screens.is_chart_open { <ChartView/> }
    if screens.is_asking_to_start_over { <Question/> }
  </div>
}
