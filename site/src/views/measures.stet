// The board's measures, in the units of its drawing, where the map's top left corner is at 0, 0.
// `Page` and `Board` hand them on to the style sheets, as CSS variables.
import ../grid { column_count, row_count }
import ../scene { tile_size }

pub const map_width = tile_size * F64(column_count)
pub const map_height = tile_size * F64(row_count)

// The tray shows this much on each side of the map, which has room for a row's arrow, and this much
// above and below it.
pub const side_margin = 56.0
pub const top_margin = 18.0

pub const board_width = map_width + 2.0 * side_margin
pub const board_height = map_height + 2.0 * top_margin
