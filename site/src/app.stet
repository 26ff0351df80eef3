import ./atlas
import ./scene
import ./views/board { Board }

view Page() {
  start = atlas.chapters[11].puzzle.start

  <main class="flow"><Board railway={start} scene={scene.at_rest(start)}/></main>
}
