// Shows what a pull would do: where the track goes, what slides, and what fills the far end.
import ../grid { Cell }
import ../railway { Railway }
import ../scene { middle_of }
import ./measures { map_height, map_width }
import ./tile_art { TileArt, Turf }

pub view Preview(railway: Railway, gap: Cell) {
  site = railway.site() else return
  land = railway.land
  direction = if land.drifts[gap.row] == :west { -1.0 } else { 1.0 }
  far_end = middle_of(land.far_end(gap.row))

  <svg class="preview" viewBox="0 0 {map_width} {map_height}" aria-hidden="true">
    // Old rails would show through the new ones, and look like a junction.
    if land.at(site).terrain.rails() is not none {
      <g class="cleared" transform="translate({middle_of(site).x} {middle_of(site).y})">
        <rect class="soil" x="-50.5" y="-50.5" width="101" height="101"/>
        <Turf id={land.at(gap).id}/>
      </g>
    }

    <g class="ghost-track" transform="translate({middle_of(site).x} {middle_of(site).y})">
      <TileArt tile={land.at(gap)} waiting={railway.waiting}/>
    </g>

    // Each arrow sits on the edge that its tile would cross.
    for cell in land.sliding(gap) key cell.index() {
      middle = middle_of(cell)
      <g
        class="shove"
        transform="translate({middle.x + direction * 50.0} {middle.y + 34.0}) scale({direction} 1)"
      >
        <circle r="12"/>
        <path d="M-6 0 H6 M1 -5 L6 0 L1 5"/>
      </g>
    }

    if land.displaced(gap, site) != land.at(gap) {
      <g
        class="filler"
        transform="translate({far_end.x - direction * 79.0} {far_end.y}) scale(0.44)"
      >
        <rect x="-54" y="-54" width="108" height="108" rx="12"/>
        <TileArt tile={land.displaced(gap, site)} waiting={railway.waiting}/>
      </g>
    }
  </svg>
}
