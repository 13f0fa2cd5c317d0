// The screen that shows what Bunny or Bear has learned.
import tab
import widgets/tabs { Panel, Tabs }
import ../art/faces { Face }
import ../cast { Rival }
import ../charts
import ../dealing
import ../game { Seat }
import ../numbers { Factor }
import ../screens
import ../session
import ../words
import ./fact_grid { FactGrid }
import ./question { ClearQuestion }
import ./save_notice { SaveNotice }

pub view ChartButton(rival: Rival) {
  <button id="open-chart" type="button" class="chunky" on.click={screens.open_chart(rival)}>
    "Chart"
  </button>
}

fn go_back() {
  screens.close_chart()
  if screens.is_in_menu or session.game.is_over() { Window.focus("open-chart") }
}

fn practise(factor: Factor) {
  dealing.start_game(screens.chart_rival else panic("the chart isn't open"), :one_table(factor))
}

pub view ChartView() {
  var player = Seat.first
  var is_asking_to_clear = false
  live shown = charts.chart_of(@player)

  // A tab that the browser has frozen hears nothing, so it looks for itself.
  task follow_when_shown {
    run while tab.visible

    charts.catch_up()
  }

  // This fills the window and takes the focus, so it hears Escape wherever the last click was.
  <main class="chart" tabindex="-1" on.keydown.escape={go_back()}>
    <div class="sheet">
      <SaveNotice/>
      <header>
        <h1 tabindex="-1" autofocus>"{@shown.count_learned()} of 66 learned"</h1>
        <Tabs
          id="charts"
          class="players"
          aria-label="Whose chart"
          items={Seat.all}
          selected={@player}
          on.select={@player = value}
        >
          view label(seat) {
            <span class="face"><Face rival={:person} seat={seat}/></span>
            {Rival.person.name_at(seat)}
          }
        </Tabs>
      </header>
      <Panel id="charts" class="panel">
        <FactGrid shown={@shown} label={words.chart_title(@player)}/>
      </Panel>
      <footer>
        if @shown.table_to_practise() is some(factor) {
          <button class="chunky go" on.click={practise(factor)}>"Practise the {factor}s"</button>
        }
        <button class="chunky" on.click={go_back()}>"Back"</button>
        <button class="chunky" on.click={@is_asking_to_clear = true}>"Clear"</button>
      </footer>
    </div>
  </main>
  if @is_asking_to_clear {
    <ClearQuestion player={@player} on.answer={@is_asking_to_clear = false}/>
  }
}
