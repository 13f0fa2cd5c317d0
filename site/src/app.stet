import ./art/scenery { Scenery }
import ./chart { Chart }
import ./charts
import ./game { Game }
import ./noises
import ./session
import ./speaker { Speaker, WebAudio }
import ./views/board { Board }
import ./views/chart_view { ChartView }
import ./views/question { ClearQuestion, Question }
import ./views/results { Results }
import ./views/welcome { Welcome }

with Speaker = WebAudio {}

// No handler or task plays a move that it hasn't seen accepted in a preview.
claim before session.play(move) { Game.preview(move: move) returned some(_) }

// Nothing else saves a game or a chart. Each goes by Record's rules or Chart's, or by a question.
claim never uses Storage.set except [
  session.play,
  session.take_back,
  session.deal,
  session.start_over,
  noises.toggle_mute,
  charts.count_try,
  charts.note_hint,
  charts.clear,
]

claim never uses session.start_over except [Question]
claim never uses session.take_back except [Board]
claim never uses Chart.clear except [ClearQuestion]

view Page() {
  <div class="farm light">
    <Scenery/>
    if session.is_in_menu { <Welcome/> }
    if session.is_on_board {
      if session.game.is_over() { <Results/> } else { <Board/> }
    }
    if session.is_chart_open { <ChartView/> }
    if session.is_asking { <Question/> }
  </div>
}
