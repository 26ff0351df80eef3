// What a square of the map can hold.
import ./grid { Side }

// A tile is never turned, so each way that a curve can face is a shape of its own.
pub table Rails | label: Str                     | sides: List<Side> {
  across        | "straight from west to east"   | [:west, :east]
  upright       | "straight from north to south" | [:north, :south]
  north_east    | "curve from north to east"     | [:north, :east]
  north_west    | "curve from north to west"     | [:north, :west]
  south_east    | "curve from south to east"     | [:south, :east]
  south_west    | "curve from south to west"     | [:south, :west]
  crossing      | "crossing"                     | [:north, :east, :south, :west]
}

// The side by which a train leaves, or none if no rail reaches the side that it comes in by.
pub table Rails.exit(self, entry: Side) -> Side? {
  :across or :crossing  | :west  => :east
  :across or :crossing  | :east  => :west
  :upright or :crossing | :north => :south
  :upright or :crossing | :south => :north
  :north_east           | :north => :east
  :north_east           | :east  => :north
  :north_west           | :north => :west
  :north_west           | :west  => :north
  :south_east           | :south => :east
  :south_east           | :east  => :south
  :south_west           | :south => :west
  :south_west           | :west  => :south
  _                     | _      => none
}

// A train can come in just where a rail reaches the edge, and it leaves by that rail's other end.
pub proof fn rails_have_two_ends(rails: Rails, entry: Side) {
  claim (rails.exit(entry) is not none) == rails.sides.has(entry)
  claim if rails.exit(entry) is some(exit) { exit != entry and rails.exit(exit) == entry }
  claim if rails == :crossing { rails.exit(entry) == entry.opposite() }
}

pub table Station | title: Str | passengers: Size {
  alder           | "Alder"    | 2
  bramble         | "Bramble"  | 3
  clover          | "Clover"   | 1
  damson          | "Damson"   | 2
}

pub type Ground = meadow | wood | pasture | wheat

pub type Terrain =
  | ground(Ground)
  | track(Rails)
  | station(Station, is_upright: Bool)
  | lake
  | river
  | bridge

// Every kind of tile, in the order of the workshop's palette.
pub const all_terrains: List<Terrain> = [
  :track(:across), :track(:upright), :track(:north_east), :track(:north_west),
  :track(:south_east), :track(:south_west), :track(:crossing), :bridge,
  :station(:alder, false), :station(:alder, true), :station(:bramble, false),
  :station(:bramble, true),
  :station(:clover, false), :station(:clover, true), :station(:damson, false),
  :station(:damson, true),
  :ground(:meadow), :ground(:wood), :ground(:pasture), :ground(:wheat), :lake, :river,
]

pub proof fn each_terrain_is_listed(terrain: Terrain) { claim all_terrains.count_of(terrain) == 1 }

pub fn Terrain.rails(self) -> Rails? {
  match self {
    :track(rails) => rails
    :station(_, is_upright) => if is_upright { Rails.upright } else { Rails.across }
    :bridge => Rails.across
    :ground(_) | :lake | :river => none
  }
}

pub fn Terrain.exit(self, entry: Side) -> Side? { (try @rails()).exit(entry) }

// A train goes straight through a station or over a bridge, and never onto bare ground or water.
pub proof fn only_rails_carry_a_train(terrain: Terrain, entry: Side) {
  spec runs_upright = entry is :north | :south
  claim terrain.exit(entry) == match terrain {
    :track(rails) => rails.exit(entry)
    :station(_, is_upright) if is_upright == runs_upright => entry.opposite()
    :bridge if not runs_upright => entry.opposite()
    else => none
  }
}

pub fn Terrain.is_station(self, station: Station) -> Bool {
  self is :station(found, _) and found == station
}

// Whether this can be lifted out to make room for new track.
pub fn Terrain.can_be_dug(self) -> Bool { self is :ground(_) | :track(_) }

// The id tells a tile from others like it, so that it can be followed around the map.
pub data Tile { key id: Int, terrain: Terrain }

expect Terrain.track(:south_west).exit(:west) == Side.south
expect Terrain.track(:crossing).exit(:west) == Side.east
expect Terrain.station(:alder, is_upright: true).exit(:west) is none
expect Terrain.bridge.exit(:east) == Side.west
expect Terrain.river.exit(:north) is none
