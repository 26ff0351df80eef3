// What the page is showing, which follows its address.
import router
import ./outing { Outing, Place, destination_in, last_seed, workshop_address }
import ./play
import ./progress
import ./words

live destination = destination_in(name => router.query(name))

pub live is_in_workshop = @destination is :workshop

// The map that's showing. There's none in the workshop, or until the address has been followed.
pub var open_place: Place? = none

pub fn go_to_workshop() { router.push(workshop_address) }

pub fn explore() {
  router.push(Place.uncharted(1 + Random.below(last_seed)).address())
}

// Goes to a map that has been checked already, so that its address needs no second search.
pub fn set_out(checked: Outing) {
  show(checked)
  router.push(checked.place.address())
}

// This begins the game when the page loads, and again whenever the address leads to another map.
task follow_address {
  restart on router.url

  match copy @destination {
    :workshop => {
      play.interrupt()
      @open_place = none
    }
    :no_map => arrive_at(usual_outing())
    :map(place) if playable(place) is some(named) => arrive_at(named)
    :map(_) | :damaged_link => {
      arrive_at(usual_outing())
      play.announce(words.bad_link)
    }
  }
}

// Back and Forward may show this very page again, without loading it or changing its address. The
// tab may have played on in another page meanwhile, so the game begins again from what's saved.
task resume_on_return {
  loop {
    await Window.wait_for(["pagehide"])
    await Window.wait_for(["pageshow"])
    play.resume()
  }
}

// An address that names no map leads to the first one that's still to be finished.
fn usual_outing() -> Outing { Outing.of_chapter(progress.first_unfinished() else 1) }

// Returns none for a homemade map that fails a check.
fn playable(place: Place) -> Outing? {
  if place == play.outing.place { return play.outing }  // This saves a second search.
  Outing(place) catch _ { none }
}

// The address is put in the map's own form, which has `follow_address` run once more.
fn arrive_at(outing: Outing) {
  router.replace(outing.place.address())
  show(outing)
}

// If that map is showing already, its game goes on undisturbed.
fn show(outing: Outing) {
  if outing.place == @open_place { return }
  @open_place = outing.place
  play.open(outing)
}
