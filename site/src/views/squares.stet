// A button over each square of the map.
import ../grid { Cell, all_cells }
import ../play
import ../words

pub view Squares() {
  <div class="squares" role="group" aria-label="The map">
    for cell in all_cells key cell.index() { <Square cell={cell}/> }
  </div>
}

view Square(cell: Cell) {
  railway = play.game.railway

  <button
    id="square-{cell.index()}"
    class="plain square"
    class.open={not play.is_moving and railway.refusal(cell) is none}
    class.site={not play.is_moving and railway.site() == cell and not railway.is_complete()}
    aria-label={words.describe(railway, cell)}
    on.click={play.pull(cell)}
  ></button>
}
