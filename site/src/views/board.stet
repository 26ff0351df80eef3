// The map in its wooden tray. Its children are laid over it.
import ../grid { Cell, Row, column_count, row_count }
import ../railway { Railway }
import ../scene { Piece, Scene, middle_of }
import ./tile_art { TileArt }
import ./train_art { Train }

pub view Board(railway: Railway, scene: Scene, children: view()) {
  <div class="board">
    <svg viewBox="-56 -18 812 636" aria-hidden="true">
      <rect class="tray" x="-56" y="-18" width="812" height="636" rx="24"/>
      <rect class="soil" x="-4" y="-4" width="708" height="608" rx="10"/>
      for row in 0..row_count { <RowSign railway={railway} row={row}/> }
      for piece in scene.pieces key piece.tile.id { <PlacedTile piece={piece} scene={scene}/> }
      <Train cars={scene.cars} aboard={scene.aboard()}/>
    </svg>
    children()
  </div>
}

view PlacedTile(piece: Piece, scene: Scene) {
  <g
    class="tile"
    data-tile={piece.tile.id}
    transform="translate({piece.at.x.to_fixed(1)} {piece.at.y.to_fixed(1)})"
  >
    <TileArt tile={piece.tile} waiting={scene.waiting}/>
  </g>
}

// An arrow at a row's far end shows which way it slides. While the train holds the row, there's a
// padlock at the other end.
view RowSign(railway: Railway, row: Row) {
  goes_west = railway.land.drifts[row] == :west
  middle = middle_of(Cell(row, column_count / 2))

  <g
    class="row-sign"
    class.held={railway.holds(row)}
    transform="translate({middle.x} {middle.y}) scale({if goes_west { 1 } else { -1 }} 1)"
  >
    <path class="arrow" d="M379 -11 l-10 11 l10 11 M391 -11 l-10 11 l10 11"/>
    <g class="padlock" transform="translate(-380 0)">
      <circle r="19"/>
      <path d="M-5 -2 V-6 a5 5 0 0 1 10 0 V-2"/>
      <rect x="-9" y="-3" width="18" height="14" rx="3"/>
    </g>
  </g>
}
