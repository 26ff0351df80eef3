import ./helpers/samples { copy_of_map, little_link, little_map }
import ./sketch

// If one of these fails, links that have been sent are broken. Don't copy in the new answer.
test "a link means what it always has" {
  expect write(little_map().named()) == little_link and read(little_link) == little_map().named()
  every_mark = "5a6fc3ab-mtpworgHILJFZXABCD{"m".repeat(24)}EWEWEWg6N2"
  design = read(every_mark) else panic("it's well formed")
  expect design.name == "Zoë"
    and design.stand == Stand { cell: Cell(5, 6), facing: :north, coaches: 2 }
  expect sketch.draw(design.land()).starts_with("> . T s w o ~ =\n< ─ │ └ ┘ ┌ ┐ ┼\n> A B C D . . .")
  upright = read(every_mark.replace("ABCD", "abcd")) else panic("it's well formed")
  expect sketch.draw(upright.land()).contains("> a b c d . . .")
  expect ["S", "W"].map(side => read(every_mark.replace("N", side))?.stand.facing)
    == [Side.south, Side.west]
}

test "any design reads back, and an address needs no escapes for it" (
  tiles: List<(Cell, Terrain)>,
  turns: List<Row>,
  stand: Stand,
  name: Name,
) {
  var design = Design.first()
  for (cell, terrain) in tiles { design.put(cell, terrain) }
  for row in turns { design.turn(row) }
  design.stand = stand
  design.name = name
  expect read(write(design)) == design and write(design).percent_encode() == write(design)
}

test "a link that's cut short anywhere, or runs on, is damaged" {
  text = write(copy_of_map(12))
  for size in 0..text.size { expect read(text[..size]) is none }
  expect read("{text}1") is none
}

test "a link with something in it that can't be drawn is damaged" {
  (sound, damaged) = each(
    ("-mm", "-mq"),
    ("-mm", "-Am"),  // Alder is there twice.
    ("-mm", "-é"),
    ("Wb3", "Nb3"),
    ("b3", "h3"),
    ("b3", "b7"),
    ("E1", "X1"),
    ("E1", "E0"),
    ("E1", "E3"),
    ("4d", "4"),
    ("4d", "ff"),  // The name isn't UTF-8.
  )
  expect read(little_link.replace_first(sound, damaged)) is none
}

test "a link's name has room for thirty characters of any size, and no more" {
  engine = "f09f9a82"
  expect read(little_link.replace("4d79206d6170", engine.repeat(30)))?.name == "🚂".repeat(30)
  expect read(little_link.replace("4d79206d6170", "61".repeat(31))) is none
}
