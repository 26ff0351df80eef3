// A button over each square of the map. They make one stop for Tab, and the arrow keys go between
// them.
import ../grid { Cell, Side, all_cells }
import ../play
import ../words
import ../workshop
import ./preview { Preview }

// The square that Tab comes to.
var cursor = Cell(2, 3)

pub fn focus_map() { Window.focus(id_of(@cursor)) }

fn id_of(cell: Cell) -> HtmlName { "square-{cell.index()}" }

table side_for(key: Str) -> Side? {
  "ArrowUp"    => :north
  "ArrowRight" => :east
  "ArrowDown"  => :south
  "ArrowLeft"  => :west
  else         => none
}

fn move_cursor(event: KeyEvent) {
  side = side_for(event.key) else return
  if event.alt or event.meta { return }  // With these, an arrow is the browser's Back or Forward.
  event.prevent_default()
  if @cursor.beside(side) is some(next) { Window.focus(id_of(next)) }
}

view Grid(children: view(), ...div) {
  <div class="squares" role="group" aria-label="The map" on.keydown={move_cursor(event)} ...>
    children()
  </div>
}

view Square(cell: Cell, ...button) {
  <button
    id={id_of(cell)}
    class="plain square"
    tabindex={if cell == @cursor { 0 } else { -1 }}
    on.focus={@cursor = cell}
    ...
  ></button>
}

fn is_open(cell: Cell) -> Bool {
  not play.is_moving and play.game.railway.refusal(cell) is none
}

fn previewed(aim: Cell?) -> Cell? {
  if aim is some(cell) and is_open(cell) { cell } else { play.hint }
}

// In a game, choosing a square pulls its tile.
pub view GameSquares() {
  // The square that the pointer or the focus last came to.
  var aim: Cell? = none

  <Grid on.pointerleave={@aim = none}>
    for cell in all_cells key cell.index() { <GameSquare cell={cell} on.aim={@aim = value}/> }
    if previewed(@aim) is some(gap) { <Preview railway={play.game.railway} gap={gap}/> }
  </Grid>
}

view GameSquare(cell: Cell, on.aim: Cell?) {
  railway = play.game.railway

  <Square
    cell={cell}
    class.hinted={play.hint == cell}
    class.open={is_open(cell)}
    class.site={not play.is_moving and railway.site() == cell and not railway.is_complete()}
    aria-label={words.describe(railway, cell)}
    on.pointerenter={if not event.touch { on.aim(cell) }}
    on.focus={on.aim(cell)}
    on.blur={on.aim(none)}
    on.click={
      on.aim(none)
      // By the second click of a double click, another tile may have slid here.
      if event.click_count <= 1 { play.pull(cell) }
    }
  />
}

// In the workshop, choosing a square draws on it.
pub view DraftSquares() {
  <Grid>
    for cell in all_cells key cell.index() {
      <Square
        cell={cell}
        class="drawable"
        aria-label={words.describe_drawn(workshop.draft, cell)}
        on.click={workshop.use_tool(cell)}
      />
    }
  </Grid>
}
