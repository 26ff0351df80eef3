// The ticket beside the map, which says who's waiting and how the journey is going.
import icons { Icon }
import ../play
import ../progress
import ../tile { Station }
import ./tile_art { Passenger }

pub view Ticket() {
  <section class="ticket" aria-label="Ticket">
    <header>
      <p class="label">{play.outing.label}</p>
      <h2>{play.outing.title}</h2>
      <p class="advice">{play.outing.advice}</p>
    </header>
    <ul class="stops">
      for station in play.shown.stations() {
        <Stop station={station} is_waiting={play.shown.waiting.has(station)}/>
      }
    </ul>
    if play.is_helped { <p class="stamp">"With help: no stars"</p> }
    <dl class="tally">
      <div><dt>"Pulls"</dt><dd id="pulls">"{play.game.pulls()}"</dd></div>
      <div><dt>"Par"</dt><dd id="par">"{play.game.puzzle.par()}"</dd></div>
      if play.outing.place is :chapter(number) and progress.best(number) is some(best) {
        <div><dt>"Your best"</dt><dd id="best">"{best}"</dd></div>
      }
    </dl>
  </section>
}

view Stop(station: Station, is_waiting: Bool) {
  <li class="stop {station.name}" class.served={not is_waiting}>
    <span class="roundel" aria-hidden="true">
      if is_waiting { {station.title[..1]} } else { <Icon name={icons.check}/> }
    </span>
    <span class="name">{station.title}</span>
    for _ in 0..station.passengers {
      <svg class="figure" viewBox="-11 -17 22 32" aria-hidden="true"><Passenger/></svg>
    }
    <span class="count">
      "{station.passengers} {if is_waiting { "waiting" } else { "aboard" }}"
    </span>
  </li>
}
