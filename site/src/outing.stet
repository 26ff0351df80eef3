// Which map is being played, and how the page's addresses are written and read.
import json { Json }
import ./atlas
import ./design { Design }
import ./inspector { Flaw, inspect, is_start_of }
import ./link
import ./puzzle { Puzzle }
import ./solver
import ./surveyor

pub const last_seed = 99_999

pub type Seed = Int where 1 <= it <= last_seed

// A map of the main line has a number from 1, and an uncharted one is made from its seed.
pub type Place = chapter(Int) | uncharted(Seed) | homemade(Design)
pub Place is Json

pub fn Place.address(self) -> Href {
  match self {
    :chapter(number) => "?map={number}"
    :uncharted(seed) => "?uncharted={seed}"
    :homemade(design) => "?homemade={link.write(design)}"
  }
}

pub const workshop_address: Href = "?workshop"

// Where an address leads. A homemade map that's named here may still fail its checks.
pub type Destination = workshop | map(Place) | damaged_link | no_map

// `query` looks up a part of the address's query by its name.
pub fn destination_in(query: fn(Str) -> Text?) -> Destination {
  if query("workshop") is not none { return :workshop }
  homemade = query("homemade")
  if place_in(query("map"), query("uncharted"), homemade) is some(place) { return :map(place) }
  if homemade is none { :no_map } else { :damaged_link }
}

// The arguments are those parts of the address's query, which anyone may have typed.
fn place_in(map: Str?, uncharted: Str?, homemade: Str? = none) -> Place? {
  // No address leads to a map that isn't there.
  claim if result is some(:chapter(number)) { 1 <= number <= atlas.chapters.size }

  if homemade is some(text) { return :homemade((try link.read(text)).named()) }
  if uncharted is some(text) { return :uncharted(try Seed.of(try text.to_int())) }
  number = try (try map).to_int()
  if 1 <= number <= atlas.chapters.size { :chapter(number) } else { none }
}

// A puzzle, with the words on its ticket.
pub type Outing {
  pub readonly place: Place,
  pub readonly label: Text,
  pub readonly title: Text,
  pub readonly advice: Text,
  pub readonly puzzle: Puzzle,
}
  // However it was come by, a homemade map is played as it was drawn, and its par can't be beaten.
  claim if @place is :homemade(design) {
    @title == design.name
      and is_start_of(@puzzle.start, design)
      and solver.takes_at_least(@puzzle.start, @puzzle.par())
  }

// Only a homemade map can have a flaw.
pub fn Outing.new(place: Place) -> Outing fails Flaw {
  claim if succeeds { result.place == place } else { place is :homemade(_) }

  match place {
    :chapter(number) => {
      chapter = atlas.chapters[number - 1]
      label = "Map {number} of {atlas.chapters.size}"
      Outing {
        place,
        label,
        title: chapter.title,
        advice: chapter.advice,
        puzzle: chapter.puzzle(),
      }
    }
    :uncharted(seed) => Outing {
      place,
      label: "Uncharted, no. {seed}",
      title: surveyor.name_for(seed),
      advice: "This country is freshly surveyed. Send the page's address to a friend, and they'll get the same map.",
      puzzle: surveyor.survey(seed),
    }
    :homemade(design) => Outing {
      place,
      label: "Homemade",
      title: design.name,
      advice: "The page's address holds this whole map. Keep it, or send it to a friend.",
      puzzle: inspect(design),
    }
  }
}

pub fn Outing.of_chapter(number: Int) -> Outing {
  Outing(:chapter(number)) catch _ { panic("a chapter has no flaw") }
}

expect place_in("12", none) == Place.chapter(12)
expect place_in(none, "99999") == Place.uncharted(99_999)
expect place_in(each("0", "13", "x", ""), none) is none
expect place_in(none, each("0", "100000", "x")) is none
