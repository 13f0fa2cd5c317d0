// The first screen, which teaches the game and sets one up.
import ../art/birds { Chick, Hen }
import ../art/faces { Face }
import ../art/shell { Shell }
import ../cast { Rival }
import ../dealing
import ../levels { Level, mixed_levels }
import ../numbers { Factor }
import ../screens
import ../session
import ./chart_view { ChartButton }
import ./lessons { Lessons }
import ./save_notice { SaveNotice }

pub view Welcome() {
  var rival = session.rival
  var level = session.game.level

  // Behind the chart this draws nothing, but keeps its choices.
  if screens.is_chart_open { return }

  <main class="welcome">
    <SaveNotice/>
    <header>
      <div class="hen"><Hen/></div>
      <h1>"Crack the " <em>"Number Eggs"</em></h1>
      <div class="chicks"><Chick prime={2}/><Chick prime={7}/></div>
    </header>
    // Enter on any choice submits the form, so that mustn't replace a game that's under way.
    <form
      on.submit={
        if screens.can_carry_on { screens.open_board() } else { dealing.start_game(@rival, @level) }
      }
    >
      <RivalChoice rival={edit @rival}/>
      <LevelChoice level={edit @level}/>
      <div class="start">
        if screens.can_carry_on {
          <button class="chunky go" autofocus>"Carry on"</button>
          <button type="button" class="chunky" on.click={dealing.start_game(@rival, @level)}>
            "New game"
          </button>
        } else {
          <button class="chunky go">"Let's play!"</button>
        }
        <ChartButton rival={@rival}/>
      </div>
    </form>
    <Lessons/>
  </main>
}

view RivalChoice(edit rival: Rival) {
  <fieldset>
    <legend>"Who will you play?"</legend>
    for choice in Rival.all {
      <Tile
        group="rival"
        title={choice.title}
        detail={choice.detail}
        is_chosen={@rival == choice}
        on.choose={@rival = choice}
      >
        if choice == :person { <Face rival={choice} seat={:first}/> }
        <Face rival={choice} seat={:second}/>
      </Tile>
    }
  </fieldset>
}

view LevelChoice(edit level: Level) {
  var factor: Factor = if @level is :one_table(latest) { latest } else { 2 }

  fn choose_table(chosen: Factor) {
    @factor = chosen
    @level = :one_table(chosen)
  }

  <fieldset class="levels">
    <legend>"How big are the numbers?"</legend>
    for index, choice in mixed_levels key index {
      <Tile
        group="level"
        title={choice.title}
        detail="Tables to {choice.top_table}"
        is_chosen={@level == choice}
        on.choose={@level = choice}
      >
        <span class="sample" style.height="{66 + 17 * index}%">
          <Shell number={choice.top_table}/>
        </span>
      </Tile>
    }
    <Tile
      group="level"
      title={Level.one_table(@factor).title}
      detail="2 to 12"
      is_chosen={@level is :one_table(_)}
      on.choose={choose_table(@factor)}
    >
      <span class="times" aria-hidden="true">"×{@factor}"</span>
    </Tile>
  </fieldset>
  if @level is :one_table(chosen) {
    <TableChoice chosen={chosen} on.choose={choose_table(value)}/>
  }
}

view TableChoice(chosen: Factor, on.choose: Factor) {
  <fieldset class="tables">
    <legend>"Which table?"</legend>
    for factor in 2..=12 {
      <label>
        <input type="radio" name="table" checked={chosen == factor} on.change={on.choose(factor)}/>
        <b>"{factor}"</b>
      </label>
    }
  </fieldset>
}

view Tile(group: Literal, title: Str, detail: Str, is_chosen: Bool, children: view(), on.choose) {
  <label>
    <input
      type="radio"
      name={group}
      aria-label={title}
      aria-description={detail}
      checked={is_chosen}
      on.change={on.choose()}
    />
    <span class="picture">children()</span>
    <b>{title}</b>
    <small>{detail}</small>
  </label>
}
