// How to play, with a picture for each rule.
import widgets/dialog { Dialog }
import widgets/shortcuts
import ../commands { commands }
import ../inspector { most_pulls }
import ../tile { Station, Terrain, Tile }
import ./tile_art { TileArt }

pub view Help(on.close) {
  <Dialog class="help" aria-label="How to play" on.close={on.close()}>
    <h2 tabindex="-1" autofocus>"How to play"</h2>
    <ol>
      <Rule title="Borrow a rail." tiles={[:track(:across), :track(:south_west)]}>
        "Choose a glowing tile. It's laid before the engine, just as it lies, and the train runs on "
        "for as long as the rails join."
      </Rule>
      <Rule title="Its row slides shut." tiles={[:ground(:pasture), :ground(:wood)]}>
        "The tiles between the gap and the row's arrow move along one. The ground that was before "
        "the engine fills the far end. A row that the train is on can't slide."
      </Rule>
      <Rule title="Mind the water." tiles={[:lake, :bridge]}>
        "Lakes, rivers, bridges and stations slide with their rows, but you can't borrow them or "
        "build on them."
      </Rule>
      <Rule
        title="Collect everyone."
        tiles={[:track(:south_east), :station(:alder, is_upright: false)]}
      >
        "Drive through every station. Par is the fewest pulls that will do it, and earns three stars."
      </Rule>
    </ol>
    <p>
      <strong>"Change your mind."</strong>
      " Undo takes back a pull, or a Start over. A journey that you dropped is forgotten if you "
      "reload, leave the map or choose Show me."
    </p>
    <p>
      <strong>"Help costs the stars."</strong>
      " If Hint marks a tile, or you take over from Show me, a win finishes the map but earns no "
      "stars and no best. Undo doesn't take help back. Start over to try on your own."
    </p>
    <p>
      <strong>"Make your own."</strong>
      " Make a map opens the workshop, and Edit a copy starts you off from any map. Choose a tile or "
      "an engine, and then the squares to put it on. Choose a row's arrow to turn it. Play it checks "
      "that your map can be won within {most_pulls} pulls. Its address then holds the whole map, so "
      "use Copy link to keep it, or to send it to a friend."
    </p>
    <details>
      <summary>"Keyboard shortcuts"</summary>
      <shortcuts.Sheet commands={commands}/>
    </details>
    <button class="primary" on.click={on.close()}>"Back to the train"</button>
  </Dialog>
}

view Rule(title: Str, tiles: List<Terrain>, children: view()) {
  <li>
    <svg viewBox="-50 -50 200 100" aria-hidden="true">
      for index, terrain in tiles key index {
        <g transform="translate({index * 100} 0)">
          <TileArt tile={Tile { id: index, terrain }} waiting={[Station.alder]}/>
        </g>
      }
    </svg>
    <p><strong>{title}</strong>" " children()</p>
  </li>
}
