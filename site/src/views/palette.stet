// The pictures that a maker chooses from. They're radio buttons, so they make one stop for Tab, and
// the arrow keys go between them.
import ../tile { Station, Tile, all_terrains }
import ../words
import ../workshop { Tool }
import ./tile_art { TileArt }

pub view Palette() {
  <div class="palette" role="radiogroup" aria-label="Palette">
    for id, terrain in all_terrains key id {
      <ToolChoice tool={:tile(terrain)} label={words.full_name_of(terrain)}>
        <TileArt tile={Tile { id, terrain }} waiting={Station.all}/>
      </ToolChoice>
    }
  </div>
}

view ToolChoice(tool: Tool, label: Str, children: view()) {
  <label class="choice">
    <input
      type="radio"
      name="tool"
      aria-label={label}
      checked={workshop.tool == tool}
      on.change={workshop.pick_up(tool)}
    />
    <svg viewBox="-50 -50 100 100" aria-hidden="true">children()</svg>
  </label>
}
