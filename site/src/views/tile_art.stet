// The picture on a tile, whose middle is at 0, 0.
import ../tile { Rails, Station, Tile }
import ./scenery { Lake, Meadow, Pasture, River, Wheat, Wood }

pub view TileArt(tile: Tile, waiting: List<Station>) {
  <Turf id={tile.id}/>
  match tile.terrain {
    :ground(:meadow) => <Meadow variety={tile.id}/>
    :ground(:wood) => <Wood variety={tile.id}/>
    :ground(:pasture) => <Pasture variety={tile.id}/>
    :ground(:wheat) => <Wheat variety={tile.id}/>
    :lake => <Lake variety={tile.id}/>
    :river => <River/>
    :bridge => <Bridge/>
    :track(rails) => <Track rails={rails}/>
    :station(station, is_upright) => {
      <Platforms station={station} is_upright={is_upright} is_waiting={waiting.has(station)}/>
    }
  }
}

pub view Turf(id: Int) {
  <rect class="turf shade-{id * 5 % 3}" x="-49" y="-49" width="98" height="98" rx="7"/>
}

// A straight is drawn from west to east, and a curve from north to east, and then they're turned.
table turn_of(rails: Rails) -> Int {
  :across or :crossing or :north_east => 0
  :upright or :south_east             => 90
  :south_west                         => 180
  :north_west                         => 270
}

pub view Track(rails: Rails) {
  <g class="track" transform="rotate({turn_of(rails)})">
    match rails {
      :across | :upright => <Line bed="M-50 0 H50" steel="M-50 -9 H50 M-50 9 H50"/>
      :crossing => {
        <Line bed="M-50 0 H50 M0 -50 V50" steel="M-50 -9 H50 M-50 9 H50 M-9 -50 V50 M9 -50 V50"/>
      }
      else => {
        <Line
          bed="M0 -50 A50 50 0 0 0 50 0"
          steel="M9 -50 A41 41 0 0 0 50 -9 M-9 -50 A59 59 0 0 0 50 9"
        />
      }
    }
  </g>
}

view Line(bed: Str, steel: Str) {
  <path class="ballast" d={bed}/>
  <path class="sleepers" d={bed}/>
  <path class="steel" d={steel}/>
  <path class="shine" d={steel}/>
}

view Bridge() {
  <River/>
  <rect class="under-bridge" x="-28" y="20" width="54" height="15"/>
  <Track rails={:across}/>
  <path class="parapet" d="M-44 -30 q4 6 10 6 H34 q6 0 10 -6 M-44 30 q4 -6 10 -6 H34 q6 0 10 6"/>
}

view Platforms(station: Station, is_upright: Bool, is_waiting: Bool) {
  <g class="station {station.name}" class.served={not is_waiting}>
    <g transform="rotate({if is_upright { -90 } else { 0 }})">
      <rect class="paving" x="-49" y="-49" width="98" height="98" rx="7"/>
      <Track rails={:across}/>
      <path class="curb" d="M-49 21 H49"/>
      <rect class="roof" x="-43" y="-48" width="86" height="27" rx="4"/>
      <path class="awning" d="M-43 -22 H43"/>
    </g>
    <g transform={if is_upright { "translate(-35 0)" } else { "translate(0 -35)" }}>
      <text class="initial" y="7">{station.title[..1]}</text>
    </g>
    for index in 0..station.passengers {
      along = index * 27 - (station.passengers - 1) * 27 / 2
      <g transform={if is_upright { "translate(35 {along})" } else { "translate({along} 33)" }}>
        <g class="traveler"><Passenger/></g>
      </g>
    }
  </g>
}

// A person, who wears the color of the station around them.
pub view Passenger() {
  <path class="coat" d="M-9 13 Q-9 -3 0 -3 Q9 -3 9 13 Z"/>
  <circle class="face" cy="-7" r="6"/>
  <path class="hat" d="M-6.5 -9 a6.5 6.5 0 0 1 13 0 Z"/>
}
