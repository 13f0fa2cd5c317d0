// A chart's multiplication grid, its key, and the tries at the square that's chosen.
import extra/data_table/cells { Cell }
import ../art/marks { Mark }
import ../chart { Chart }
import ../facts { Fact, Standing }
import ../numbers { Factor }
import ../words

const last_cell = Cell { line: 10, column: 10 }

pub view FactGrid(shown: Chart, label: Str) {
  var chosen: (Factor, Factor)? = none

  // The Tab key stops at just one square, and the arrows go on from there.
  live tab_stop: (Factor, Factor) = @chosen else (2, 2)

  fn follow_key(pressed: KeyEvent) {
    move = cells.move_for(pressed.key, pressed.ctrl or pressed.meta, false) else return
    next = Cell { line: @tab_stop.0 - 2, column: @tab_stop.1 - 2 }.after(move, last_cell, 10)
    Window.focus("square-{next.line + 2}-{next.column + 2}")
    pressed.prevent_default()
  }

  <ul class="key" aria-label="Key">
    for standing in Standing.all {
      <li class={standing.name}><Mark standing={standing}/>{standing.title}</li>
    }
  </ul>
  <table role="grid" aria-label={label} on.keydown={follow_key(event)}>
    <thead>
      <tr>
        <th scope="col">"×"</th>
        for column in 2..=12 { <th scope="col">"{column}"</th> }
      </tr>
    </thead>
    <tbody>
      for row in 2..=12 {
        <tr>
          <th scope="row">"{row}"</th>
          for column in 2..=12 {
            standing = shown.tally(Fact(row, column)).standing()

            <td aria-selected={@chosen == (row, column)}>
              <button
                id="square-{row}-{column}"
                class="plain square {standing.name}"
                tabindex={if @tab_stop == (row, column) { 0 } else { -1 }}
                aria-label="{words.times_fact(row, column)}, {standing.title}"
                on.focus={@chosen = (row, column)}
                on.click={@chosen = (row, column)}
              >
                <Mark standing={standing}/>"{row * column}"
              </button>
            </td>
          }
        </tr>
      }
    </tbody>
  </table>
  <p class="tally" role="status">
    if @chosen is some((row, column)) {
      {words.tries_at(row, column, shown.tally(Fact(row, column)))}
    } else {
      "Pick a square to see its tries."
    }
  </p>
}
