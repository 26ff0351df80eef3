// A design as it's written in an address: the name's bytes in hex, a dash, a letter for each tile
// and for each row's arrow, and then the engine's square, the way that it faces and its coaches.
// What follows the dash has a fixed size, so a link that's cut short is never taken for another
// map.
//
// Links have been sent in this form, so what they mean mustn't change.
import codec
import ./design { Coaches, Design, Name, Stand }
import ./grid { Cell, Column, Row, Side, cell_count, row_count }
import ./landscape { Drift }
import ./tile { Terrain, all_terrains }

pub fn write(design: Design) -> Text {
  "{codec.hex(design.name)}-{marks_of(design).utf8() else panic("every mark is ASCII")}"
}

// Returns none if the text is damaged.
pub fn read(text: Str) -> Design? {
  (hex, some(marks)) = text.cut('-') else return none
  name = try codec.from_hex(hex)
  design_in(marks, try Name.of(try name.utf8()))
}

// A map's address gives back exactly that map.
pub proof fn reads_back(design: Design) {
  claim read(write(design)) == design

  marks_read_back(design)
  codec.hex_digits_match_bytes(design.name)
}

proof fn marks_read_back(design: Design) {
  claim design_in(marks_of(design), design.name) == design

  marks = marks_of(design)
  prove marks[..cell_count] == design.terrain.map(terrain_mark)
  prove marks[cell_count..stand_at] == design.drifts.map(drift_mark)
  terrain_reads_back(design.terrain)
  drifts_read_back(design.drifts)
}

proof fn terrain_reads_back(terrain: [Terrain]) {
  claim terrain.map(terrain_mark).filter_map(terrain_for) == terrain

  if terrain.size > 0 { terrain_reads_back(terrain[..terrain.size - 1]) }
}

proof fn drifts_read_back(drifts: [Drift]) {
  claim drifts.map(drift_mark).filter_map(drift_for) == drifts

  if drifts.size > 0 { drifts_read_back(drifts[..drifts.size - 1]) }
}

const stand_at = cell_count + row_count

fn marks_of(design: Design) -> List<u8> {
  design.terrain.map(terrain_mark) + design.drifts.map(drift_mark) + stand_marks(design.stand)
}

fn design_in(marks: [u8], name: Name) -> Design? {
  if marks.size != stand_at + 4 { return none }

  // An unknown mark leaves its list too short for a design.
  terrain = marks[..cell_count].filter_map(terrain_for)
  drifts = marks[cell_count..stand_at].filter_map(drift_for)
  Design.of(terrain, drifts, try stand_in(marks[stand_at..]), name)
}

fn stand_marks(stand: Stand) -> List<u8> {
  column = 'a' + u8(stand.cell.column)
  row = '1' + u8(stand.cell.row)
  [column, row, side_mark(stand.facing), '0' + u8(stand.coaches)]
}

fn stand_in(marks: [u8]) -> Stand? {
  [column, row, facing, coaches] = marks else return none
  Stand {
    cell: Cell(try Row.of(Int(row) - '1'), try Column.of(Int(column) - 'a')),
    facing: try Side.all.first_where(side => side_mark(side) == facing),
    coaches: try Coaches.of(Int(coaches) - '0'),
  }
}

fn terrain_for(mark: u8) -> Terrain? {
  all_terrains.first_where(terrain => terrain_mark(terrain) == mark)
}

fn drift_for(mark: u8) -> Drift? { Drift.all.first_where(drift => drift_mark(drift) == mark) }

table terrain_mark(terrain: Terrain) -> u8 {
  :ground(:meadow)          => 'm'
  :ground(:wood)            => 't'
  :ground(:pasture)         => 'p'
  :ground(:wheat)           => 'w'
  :lake                     => 'o'
  :river                    => 'r'
  :bridge                   => 'g'
  :track(:across)           => 'H'
  :track(:upright)          => 'I'
  :track(:north_east)       => 'L'
  :track(:north_west)       => 'J'
  :track(:south_east)       => 'F'
  :track(:south_west)       => 'Z'
  :track(:crossing)         => 'X'
  :station(:alder, false)   => 'A'
  :station(:alder, true)    => 'a'
  :station(:bramble, false) => 'B'
  :station(:bramble, true)  => 'b'
  :station(:clover, false)  => 'C'
  :station(:clover, true)   => 'c'
  :station(:damson, false)  => 'D'
  :station(:damson, true)   => 'd'
}

table drift_mark(drift: Drift) -> u8 {
  :west => 'W'
  :east => 'E'
}

table side_mark(side: Side) -> u8 {
  :north => 'N'
  :east  => 'E'
  :south => 'S'
  :west  => 'W'
}
