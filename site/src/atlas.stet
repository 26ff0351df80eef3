// The maps of the main line, in the order that they're played. sketch.stet explains the drawings.
// They're made as the page is built, so a recorded journey that doesn't work stops the build.
import ./grid { Cell }
import ./puzzle { Puzzle }
import ./sketch { Siding }

pub data Chapter { title: Text, advice: Text, puzzle: Puzzle }

fn chapter(title: Str, advice: Str, map: Str, siding: Siding, journey: Str) -> Chapter {
  start = sketch.read(map, siding) else panic("{title} is badly drawn")
  pulls = sketch.read_cells(journey) else panic("the journey of {title} is badly written")
  puzzle = Puzzle.of(start, pulls) else panic("the journey of {title} isn't complete")
  Chapter { title, advice, puzzle }
}

pub const chapters: List<Chapter> = [
  chapter(
    "First Light",
    "Alder is just down the line, but two rails are missing. Pull one out of the fields, and "
      + "watch its row slide shut.",
    """
      < T T . │ w w w
      < T . ─ . s w .
      < ─ ─ . ─ . A .
      < . w w . . . s
      < . s . . ─ o o
      < T T . . o o o
      """,
    Siding { tail: Cell(2, 0), entry: :west, cars: 2 },
    "c2 e5",
  ),
  chapter(
    "Round the Bend",
    "A borrowed tile is never turned, so look for curves that already face the right way.",
    """
      < T ┌ s . ┘ T T
      < T . . ─ ─ A .
      < w w │ . . . s
      < w . . T . o o
      < ─ ─ . T T . o
      < . s . │ . ┐ .
      """,
    Siding { tail: Cell(4, 0), entry: :west, cars: 2 },
    "e1 d6 b1",
  ),
  chapter(
    "The Wandering Platform",
    "A station slides with its row. If you can't get to it, bring it to you.",
    """
      < o o . T T . ─
      < o . s . ─ . T
      < T . . . ┐ w w
      < ─ ─ . . . . w
      < T . └ . . s .
      < . ┐ . A . ┘ T
      """,
    Siding { tail: Cell(3, 0), entry: :west, cars: 2 },
    "e3 b6 e6",
  ),
  chapter(
    "Second Hand",
    "There aren't enough rails to go round. Once the train has left a row, you can borrow the "
      + "track behind it.",
    """
      < T T . s ─ o o
      < T T . . . a o
      < w . s . . │ .
      < w w . ┘ . . T
      < ─ ─ . . . T T
      > o o . w w . ┌
      """,
    Siding { tail: Cell(4, 0), entry: :west, cars: 2 },
    "d4 g6 e1 a5 b5",
  ),
  chapter(
    "Mill Pond",
    "You can't build on water. But a row slides before the rail goes down, so a pull from the "
      + "row ahead can clear the way.",
    """
      < T T . w w . ─
      > s . ┘ . w . T
      < └ a o o o . T
      > ─ ─ . o o ┐ .
      < ─ ─ . . . s .
      > T . . ─ . T T
      """,
    Siding { tail: Cell(4, 0), entry: :west, cars: 2 },
    "g1 c2 f4 a3",
  ),
  chapter(
    "The Only Bridge",
    "A bridge is too heavy to borrow, but it slides like anything else. Watch which way each "
      + "row's arrow points.",
    """
      < T └ . ~ T T T
      > ┌ . s ~ . s T
      < w w ┌ = . ┘ .
      > a ┘ b ~ ─ . w
      < ─ ─ . ~ . w w
      > T T ┐ ~ s ┐ .
      """,
    Siding { tail: Cell(4, 0), entry: :west, cars: 2 },
    "b4 c5 a2 c6 e4",
  ),
  chapter(
    "The Extra Coach",
    "A longer train holds more rows still. Take what you need before it gets there.",
    """
      > o o . A ┌ ┘ ┐
      < ┘ T T . s ┌ .
      > T ┘ ┐ . w w .
      < s . . . │ . o
      > w w . b ─ o o
      < ─ ─ ─ . . T T
      """,
    Siding { tail: Cell(5, 0), entry: :west, cars: 3 },
    "e5 b3 e1 f1 e6",
  ),
  chapter(
    "Crossroads",
    "A crossing joins from any side, and the train goes straight over it.",
    """
      < T │ . w ┌ . B
      > T │ └ w ┐ o T
      < s . ┼ . . . T
      > . . . s a . .
      < T . └ . ┘ w w
      > o o ┼ . T └ w
      """,
    Siding { tail: Cell(0, 1), entry: :north, cars: 2 },
    "f6 d6 e2 d2 b1 c3",
  ),
  chapter(
    "Lake Country",
    "Three platforms are adrift among the tarns, and this time you set off westward.",
    """
      > B T o o └ ┐ T
      < ┌ └ . s . T T
      > c o . T . o ┘
      < . ┐ . . o o s
      > └ A ┐ └ . w w
      < o T s . ─ ─ ─
      """,
    Siding { tail: Cell(5, 6), entry: :east, cars: 3 },
    "d5 e1 e6 e6 g3 f1",
  ),
  chapter(
    "Twin Rivers",
    "Two rivers have a bridge apiece. Neither will be where you left it.",
    """
      < ┌ T ~ w ~ │ T
      > s A = w ~ . │
      < │ . ~ │ ~ b ┐
      > . T ~ . = . └
      > │ T ~ s ~ └ c
      < │ │ ~ T ~ w w
      """,
    Siding { tail: Cell(5, 0), entry: :south, cars: 2 },
    "d3 g2 f3 g4 b1 f5 e2",
  ),
  chapter(
    "Make Do and Mend",
    "It's a long way round, and there's very little to build with. Most of these rails will "
      + "be laid twice.",
    """
      > ─ ─ ─ . w w T
      < T s ┐ . │ o c
      > T T . a . s .
      < . o . . T . b
      > └ o o . └ . ┐
      < T T . w w ┘ s
      """,
    Siding { tail: Cell(0, 0), entry: :west, cars: 3 },
    "c2 a5 d1 b1 f6 d4 d4 d2",
  ),
  chapter(
    "The Grand Tour",
    "All four stations are expecting you. It can be done in eight pulls.",
    """
      < └ T T s ~ T ┐
      > ┌ w w . = . T
      < ─ ─ ─ . ~ s .
      > D ┌ │ ┐ ~ w w
      < ┘ . A ┘ = . C
      > o T T . ~ b ─
      """,
    Siding { tail: Cell(2, 0), entry: :west, cars: 3 },
    "d4 a1 d4 a2 d5 g5 g6 f1",
  ),
]
