// The card that's laid over the map when everyone is aboard.
import icons { Icon }
import ../atlas
import ../game { stars_for }
import ../grid { row_count }
import ../outing { Place }
import ../play
import ./stars { Stars }

// The card keeps to the half of the map that the engine isn't in.
pub view Arrival() {
  <section
    class="arrival"
    class.high={play.game.railway.engine().cell.row >= row_count / 2}
    aria-label="Journey complete"
  >
    if play.is_demonstration { <Invitation/> } else { <Award/> }
  </section>
}

view Invitation() {
  <div class="words">
    <h2>"That's how it's done"</h2>
    <p class="verdict">
      "The recorded journey takes {play.game.pulls().with_noun("pull", "pulls")}."
    </p>
  </div>
  <div class="choices">
    <button class="primary" autofocus on.click={play.start_over()}>"Now you try"</button>
  </div>
}

view Award() {
  pulls = play.game.pulls()
  par = play.game.puzzle.par()
  is_helped = play.game.is_helped

  <div class="award">
    <Stars count={if is_helped { 0 } else { stars_for(pulls, par) }}/>
  </div>
  <div class="words">
    <h2>"All aboard!"</h2>
    <p class="verdict">{verdict(pulls, par, is_helped)}</p>
  </div>
  <div class="choices">
    if play.outing.place is :chapter(number) and number < atlas.chapters.size {
      <a class="button primary" href={Place.chapter(number + 1).address()} autofocus>
        "Next map"<Icon name={icons.arrow_right}/>
      </a>
    } else {
      <button class="primary" autofocus on.click={play.explore()}>
        <Icon name={icons.compass}/>"A new map"
      </button>
    }
    <button on.click={play.start_over()}>"Play it again"</button>
  </div>
}

fn verdict(pulls: Int, par: Int, is_helped: Bool) -> Text {
  count = pulls.with_noun("pull", "pulls")
  if is_helped {
    "{count}, with help. Play it again on your own for stars."
  } else if pulls <= par {
    "{count}, and it can't be done in fewer."
  } else {
    "{count}. It can be done in {par}."
  }
}
