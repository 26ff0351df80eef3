// The card that's laid over the map when everyone is aboard.
import icons { Icon }
import ../atlas
import ../game { stars_for }
import ../grid { row_count }
import ../navigation
import ../outing { Place }
import ../play
import ../words
import ./stars { Stars }

// The card keeps to the half of the map that the engine isn't in.
pub view Arrival() {
  <section
    class="arrival"
    class.high={play.game.railway.engine().cell.row >= row_count / 2}
    aria-label="Journey complete"
  >
    if play.is_replay { <Invitation/> } else { <Award/> }
  </section>
}

view Invitation() {
  <div class="words">
    <h2>"That's how it's done"</h2>
    <p class="verdict">{words.replay_verdict(play.game.pulls())}</p>
  </div>
  <div class="choices">
    <button class="primary" autofocus on.click={play.start_over()}>"Now you try"</button>
  </div>
}

view Award() {
  pulls = play.game.pulls()
  par = play.game.puzzle.par()
  is_helped = play.game.is_helped

  <div class="award">
    <Stars count={if is_helped { 0 } else { stars_for(pulls, par) }}/>
  </div>
  <div class="words">
    <h2>"All aboard!"</h2>
    <p class="verdict">{words.verdict(pulls, par, is_helped)}</p>
  </div>
  <div class="choices">
    if play.outing.place is :chapter(number) and number < atlas.chapters.size {
      <a class="button primary" href={Place.chapter(number + 1).address()} autofocus>
        "Next map"<Icon name={icons.arrow_right}/>
      </a>
    } else {
      <button class="primary" autofocus on.click={navigation.explore()}>
        <Icon name={icons.compass}/>"A new map"
      </button>
    }
    <button on.click={play.start_over()}>"Play it again"</button>
  </div>
}
