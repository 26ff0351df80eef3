// Which map is being played, and how the address names it.
import json { Json }
import ./atlas
import ./puzzle { Puzzle }
import ./surveyor

pub const last_seed = 99_999

pub type Seed = Int where 1 <= it <= last_seed

// A map of the main line has a number from 1, and an uncharted one is made from its seed.
pub type Place = chapter(Int) | uncharted(Seed)
pub Place is Json

pub fn Place.address(self) -> Href {
  match self {
    :chapter(number) => "?map={number}"
    :uncharted(seed) => "?uncharted={seed}"
  }
}

// The arguments are those parts of the address's query, which anyone may have typed.
pub fn place_in(map: Str?, uncharted: Str?) -> Place? {
  // No address leads to a map that isn't there.
  claim if result is some(:chapter(number)) { 1 <= number <= atlas.chapters.size }

  if uncharted is some(text) { return :uncharted(try Seed.of(try text.to_int())) }
  number = try (try map).to_int()
  if 1 <= number <= atlas.chapters.size { :chapter(number) } else { none }
}

// A puzzle, with the words on its ticket.
pub data Outing { place: Place, label: Text, title: Text, advice: Text, puzzle: Puzzle }

pub fn Outing.new(place: Place) -> Outing {
  match place {
    :chapter(number) => {
      chapter = atlas.chapters[number - 1]
      label = "Map {number} of {atlas.chapters.size}"
      Outing {
        place,
        label,
        title: chapter.title,
        advice: chapter.advice,
        puzzle: chapter.puzzle(),
      }
    }
    :uncharted(seed) => Outing {
      place,
      label: "Uncharted, no. {seed}",
      title: surveyor.name_for(seed),
      advice: "This country is freshly surveyed. Send the page's address to a friend, and they'll get the same map.",
      puzzle: surveyor.survey(seed),
    }
  }
}

expect place_in("12", none) == Place.chapter(12)
expect place_in(none, "99999") == Place.uncharted(99_999)
expect place_in(each("0", "13", "x", ""), none) is none
expect place_in(none, each("0", "100000", "x")) is none
