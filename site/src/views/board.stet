// The map in its wooden tray. Its children are laid over it, and their style sheets line them up
// by the variables that are set here.
import ../grid { Cell, Row, column_count, row_count }
import ../landscape { Drift }
import ../scene { Piece, Scene, middle_of, tile_size }
import ../tile { Station }
import ./measures { board_height, board_width, map_height, map_width, side_margin, top_margin }
import ./tile_art { TileArt }
import ./train_art { Train }

pub view Board(drifts: List<Drift>, shown: Scene, children: view()) {
  <div
    class="board"
    style.--side-margin="{100.0 * side_margin / board_width}%"
    style.--top-margin="{100.0 * top_margin / board_height}%"
    style.--row-height="{100.0 * tile_size / board_height}%"
    style.--rows={row_count}
    style.--columns={column_count}
  >
    <svg viewBox="{-side_margin} {-top_margin} {board_width} {board_height}" aria-hidden="true">
      <rect
        class="tray"
        x={-side_margin}
        y={-top_margin}
        width={board_width}
        height={board_height}
        rx="24"
      />
      <rect class="soil" x="-4" y="-4" width={map_width + 8.0} height={map_height + 8.0} rx="10"/>
      for row in 0..row_count {
        <RowSign row={row} goes_west={drifts[row] == :west} is_held={shown.held_rows.has(row)}/>
      }
      for piece in shown.pieces key piece.tile.id {
        <PlacedTile piece={piece} waiting={shown.waiting}/>
      }
      <Train cars={shown.cars} aboard={shown.aboard()}/>
    </svg>
    children()
  </div>
}

view PlacedTile(piece: Piece, waiting: List<Station>) {
  <g
    class="tile"
    data-tile={piece.tile.id}
    transform="translate({piece.at.x.to_fixed(1)} {piece.at.y.to_fixed(1)})"
  >
    if piece.lift > 0.0 {
      <rect class="shadow" x="-49" y="-49" width="98" height="98" rx="7" opacity={piece.lift}/>
    }
    <g transform="translate(0 {piece.lift * -22.0}) scale({1.0 + piece.lift * 0.16})">
      if piece.lift > 0.0 {
        <rect class="underside" x="-49" y="-49" width="98" height={98.0 + piece.lift * 9.0} rx="7"/>
      }
      <TileArt tile={piece.tile} waiting={waiting}/>
    </g>
  </g>
}

// An arrow at a row's far end shows which way it slides. While the train holds the row, there's a
// padlock at the other end.
view RowSign(row: Row, goes_west: Bool, is_held: Bool) {
  middle = middle_of(Cell(row, column_count / 2))

  <g
    class="row-sign"
    class.held={is_held}
    transform="translate({middle.x} {middle.y}) scale({if goes_west { 1 } else { -1 }} 1)"
  >
    <path class="arrow" d="M379 -11 l-10 11 l10 11 M391 -11 l-10 11 l10 11"/>
    <g class="padlock" transform="translate(-380 0)">
      <circle r="19"/>
      <path d="M-5 -2 V-6 a5 5 0 0 1 10 0 V-2"/>
      <rect x="-9" y="-3" width="18" height="14" rx="3"/>
    </g>
  </g>
}
