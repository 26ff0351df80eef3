// The train, seen from above. Each car is drawn facing east, with its middle at 0, 0.
import ../scene { Pose }
import ../tile { Station }

// `aboard` has the station of each passenger.
pub view Train(cars: List<Pose>, aboard: List<Station>) {
  for index, pose in cars key index {
    <g
      class="car"
      class.engine={index == 0}
      transform="translate({pose.at.x.to_fixed(1)} {pose.at.y.to_fixed(1)}) rotate({pose.degrees.to_fixed(1)})"
    >
      <rect class="shade" x="-40" y="-24" width="80" height="48" rx="12"/>
      if index == 0 { <Engine/> } else { <Coach riders={riders_in(index, cars.size - 1, aboard)}/> }
    </g>
  }
}

// Passengers take the coaches by turns. The first coach is number 1.
fn riders_in(coach: Int, coaches: Int, aboard: [Station]) -> List<Station> {
  var riders = List<Station>()
  for turn, station in aboard {
    if turn % coaches == coach - 1 { riders.push(station) }
  }

  riders
}

view Engine() {
  <path class="iron" d="M28 -17 L43 -7 V7 L28 17 Z"/>
  <path
    class="wheels"
    d="M-30 -19 H-10 M-2 -18 H10 M15 -18 H26 M-30 19 H-10 M-2 18 H10 M15 18 H26"
  />
  <rect class="iron" x="-42" y="-3" width="10" height="6"/>
  <rect class="frame" x="-36" y="-18" width="68" height="36" rx="5"/>
  <rect class="boiler" x="-14" y="-13" width="48" height="26" rx="9"/>
  <path class="gleam" d="M-8 -6 H26"/>
  <path class="bands" d="M-4 -13 V13 M12 -13 V13"/>
  <rect class="iron" x="-37" y="-20" width="27" height="40" rx="6"/>
  <rect class="hatch" x="-30" y="-8" width="13" height="16" rx="3"/>
  <circle class="brass" cx="4" r="5.5"/>
  <circle class="brass" cx="23" r="8.5"/>
  <circle class="iron" cx="23" r="6"/>
  <circle class="lamp" cx="38" r="3.5"/>
  for puff in 0..3 {
    <circle class="puff" cx="23" r="7" style.animation-delay="{puff * -800}ms"/>
  }
}

pub view Coach(riders: List<Station>) {
  <path class="wheels" d="M-27 -19 H-13 M13 -19 H27 M-27 19 H-13 M13 19 H27"/>
  <rect class="iron" x="30" y="-3" width="14" height="6"/>
  <rect class="boiler" x="-35" y="-19" width="70" height="38" rx="7"/>
  <rect class="floor" x="-31" y="-15" width="62" height="30" rx="4"/>
  <path class="benches" d="M-27 -12 V12 M-12 -12 V12 M3 -12 V12 M18 -12 V12"/>
  for seat, station in riders key seat {
    <g class="rider {station.name}" transform="translate({23 - seat / 2 * 15} {seat % 2 * 14 - 7})">
      <circle class="shoulders" r="7.2"/>
      <circle class="head" cx="1" r="3.6"/>
    </g>
  }
}
