// Where a train stands, and what it means for rails to join.
import ./grid { Cell, Side }
import ./landscape { Landscape }

// An engine or a coach, with the sides by which it comes into its cell and leaves it.
pub data Car { cell: Cell, entry: Side, exit: Side }

pub fn Car.is_on_rails(self, land: Landscape) -> Bool {
  land.at(@cell).terrain.exit(@entry) == @exit
}

// Whether this car's way out is the other's way in.
pub fn Car.leads_to(self, other: Car) -> Bool {
  @cell.beside(@exit) == other.cell and other.entry == @exit.opposite()
}

// Where the car would be one tile on, or none if the rails don't go on.
pub fn Car.next(self, land: Landscape) -> Car? {
  claim if result is some(next) { @leads_to(next) and next.is_on_rails(land) }
  claim if result is none {
    every other: Car { not (@leads_to(other) and other.is_on_rails(land)) }
  }

  cell = try @cell.beside(@exit)
  entry = @exit.opposite()
  Car { cell, entry, exit: try land.at(cell).terrain.exit(entry) }
}

// Whether the cars, in this order, follow one unbroken line of rails.
pub fn is_unbroken(cars: [Car], land: Landscape) -> Bool {
  claim result
    == ((every car in cars { car.is_on_rails(land) })
      and every i in 1..cars.size { cars[i - 1].leads_to(cars[i]) })

  for i, car in cars {
    if not car.is_on_rails(land) or (i > 0 and not cars[i - 1].leads_to(car)) { return false }
  }

  true
}
