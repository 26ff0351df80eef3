// Which map is being played, and how the address names it.
import ./atlas
import ./puzzle { Puzzle }

// A map of the main line has a number from 1.
pub type Place = chapter(Int)

pub fn Place.address(self) -> Href {
  match self {
    :chapter(number) => "?map={number}"
  }
}

// `map` is that part of the address's query, which anyone may have typed.
pub fn place_in(map: Str?) -> Place? {
  number = try (try map).to_int()
  if 1 <= number <= atlas.chapters.size { :chapter(number) } else { none }
}

// A puzzle, with the words on its ticket.
pub data Outing { place: Place, label: Text, title: Text, advice: Text, puzzle: Puzzle }

pub fn Outing.new(place: Place) -> Outing {
  match place {
    :chapter(number) => {
      chapter = atlas.chapters[number - 1]
      label = "Map {number} of {atlas.chapters.size}"
      Outing { place, label, title: chapter.title, advice: chapter.advice, puzzle: chapter.puzzle }
    }
  }
}

expect place_in("12") == Place.chapter(12)
expect place_in("0") is none and place_in("13") is none and place_in("x") is none
