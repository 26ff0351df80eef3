// The maps of the main line, in the order that they're played. sketch.stet explains the drawings.
import ./grid { Cell }
import ./puzzle { Puzzle }
import ./sketch { Siding }

pub data Chapter { title: Text, advice: Text, map: Text, siding: Siding, journey: Text }

// A test makes every chapter's puzzle, so a player never meets these panics.
pub fn Chapter.puzzle(self) -> Puzzle {
  start = sketch.read(@map, @siding) else panic("{@title} is badly drawn")
  pulls = sketch.read_cells(@journey) else panic("the journey of {@title} is badly written")
  Puzzle.of(start, pulls) else panic("the journey of {@title} isn't complete")
}

// The maps are numbered from 1.
pub fn par(number: Int) -> Int { pars[number - 1] }

const pars: List<Int> = chapters.map(chapter => chapter.puzzle().par())

pub const chapters: List<Chapter> = [
  Chapter {
    title: "First Light",
    advice: "Alder is just down the line, but two rails are missing. Pull one out of the fields, and "
      + "watch its row slide shut.",
    map: """
      < T T . │ w w w
      < T . ─ . s w .
      < ─ ─ . ─ . A .
      < . w w . . . s
      < . s . . ─ o o
      < T T . . o o o
      """,
    siding: Siding { tail: Cell(2, 0), entry: :west, cars: 2 },
    journey: "c2 e5",
  },
  Chapter {
    title: "Round the Bend",
    advice: "A borrowed tile is never turned, so look for curves that already face the right way.",
    map: """
      < T ┌ s . ┘ T T
      < T . . ─ ─ A .
      < w w │ . . . s
      < w . . T . o o
      < ─ ─ . T T . o
      < . s . │ . ┐ .
      """,
    siding: Siding { tail: Cell(4, 0), entry: :west, cars: 2 },
    journey: "e1 d6 b1",
  },
  Chapter {
    title: "The Wandering Platform",
    advice: "A station slides with its row. If you can't get to it, bring it to you.",
    map: """
      < o o . T T . ─
      < o . s . ─ . T
      < T . . . ┐ w w
      < ─ ─ . . . . w
      < T . └ . . s .
      < . ┐ . A . ┘ T
      """,
    siding: Siding { tail: Cell(3, 0), entry: :west, cars: 2 },
    journey: "e3 b6 e6",
  },
  Chapter {
    title: "Second Hand",
    advice: "There aren't enough rails to go round. Once the train has left a row, you can borrow the "
      + "track behind it.",
    map: """
      < T T . s ─ o o
      < T T . . . a o
      < w . s . . │ .
      < w w . ┘ . . T
      < ─ ─ . . . T T
      > o o . w w . ┌
      """,
    siding: Siding { tail: Cell(4, 0), entry: :west, cars: 2 },
    journey: "d4 g6 e1 a5 b5",
  },
  Chapter {
    title: "Mill Pond",
    advice: "You can't build on water. But a row slides before the rail goes down, so a pull from the "
      + "row ahead can clear the way.",
    map: """
      < T T . w w . ─
      > s . ┘ . w . T
      < └ a o o o . T
      > ─ ─ . o o ┐ .
      < ─ ─ . . . s .
      > T . . ─ . T T
      """,
    siding: Siding { tail: Cell(4, 0), entry: :west, cars: 2 },
    journey: "g1 c2 f4 a3",
  },
  Chapter {
    title: "The Only Bridge",
    advice: "A bridge is too heavy to borrow, but it slides like anything else. Watch which way each "
      + "row's arrow points.",
    map: """
      < T └ . ~ T T T
      > ┌ . s ~ . s T
      < w w ┌ = . ┘ .
      > a ┘ b ~ ─ . w
      < ─ ─ . ~ . w w
      > T T ┐ ~ s ┐ .
      """,
    siding: Siding { tail: Cell(4, 0), entry: :west, cars: 2 },
    journey: "b4 c5 a2 c6 e4",
  },
  Chapter {
    title: "The Extra Coach",
    advice: "A longer train holds more rows still. Take what you need before it gets there.",
    map: """
      > o o . A ┌ ┘ ┐
      < ┘ T T . s ┌ .
      > T ┘ ┐ . w w .
      < s . . . │ . o
      > w w . b ─ o o
      < ─ ─ ─ . . T T
      """,
    siding: Siding { tail: Cell(5, 0), entry: :west, cars: 3 },
    journey: "e5 b3 e1 f1 e6",
  },
  Chapter {
    title: "Crossroads",
    advice: "A crossing joins from any side, and the train goes straight over it.",
    map: """
      < T │ . w ┌ . B
      > T │ └ w ┐ o T
      < s . ┼ . . . T
      > . . . s a . .
      < T . └ . ┘ w w
      > o o ┼ . T └ w
      """,
    siding: Siding { tail: Cell(0, 1), entry: :north, cars: 2 },
    journey: "f6 d6 e2 d2 b1 c3",
  },
  Chapter {
    title: "Lake Country",
    advice: "Three platforms are adrift among the tarns, and this time you set off westward.",
    map: """
      > B T o o └ ┐ T
      < ┌ └ . s . T T
      > c o . T . o ┘
      < . ┐ . . o o s
      > └ A ┐ └ . w w
      < o T s . ─ ─ ─
      """,
    siding: Siding { tail: Cell(5, 6), entry: :east, cars: 3 },
    journey: "d5 e1 e6 e6 g3 f1",
  },
  Chapter {
    title: "Twin Rivers",
    advice: "Two rivers have a bridge apiece, and the bridges won't stay put.",
    map: """
      < ┌ T ~ w ~ │ T
      > s A = w ~ . │
      < │ . ~ │ ~ b ┐
      > . T ~ . = . └
      > │ T ~ s ~ └ c
      < │ │ ~ T ~ w w
      """,
    siding: Siding { tail: Cell(5, 0), entry: :south, cars: 2 },
    journey: "d3 g2 f3 g4 b1 f5 e2",
  },
  Chapter {
    title: "Make Do and Mend",
    advice: "It's a long way round, and there's very little to build with. Expect to lay the same "
      + "rails more than once.",
    map: """
      > ─ ─ ─ . w w T
      < T s ┐ . │ o c
      > T T . a . s .
      < . o . . T . b
      > └ o o . └ . ┐
      < T T . w w ┘ s
      """,
    siding: Siding { tail: Cell(0, 0), entry: :west, cars: 3 },
    journey: "c2 a5 d1 b1 f6 d4 d4 d2",
  },
  Chapter {
    title: "The Grand Tour",
    advice: "All four stations are expecting you. It can be done in eight pulls.",
    map: """
      < └ T T s ~ T ┐
      > ┌ w w . = . T
      < ─ ─ ─ . ~ s .
      > D ┌ │ ┐ ~ w w
      < ┘ . A ┘ = . C
      > o T T . ~ b ─
      """,
    siding: Siding { tail: Cell(2, 0), entry: :west, cars: 3 },
    journey: "d4 a1 d4 a2 d5 g5 g6 f1",
  },
]
