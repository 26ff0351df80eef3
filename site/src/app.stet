import icons { Icon }
import widgets/tooltips { Tooltips }
import ./play
import ./views/arrival { Arrival }
import ./views/board { Board }
import ./views/controls { Controls }
import ./views/main_line { MainLine }
import ./views/squares { Squares }
import ./views/ticket { Ticket }

view Page() {
  <title>"{play.outing.title} · Borrowed Track"</title>
  <div class="page light">
    <header class="masthead">
      <h1>"Borrowed Track"</h1>
      <MainLine/>
      <div class="tools">
        <button data-tip="Play a newly made map" on.click={play.explore()}>
          <Icon name={icons.compass}/><span class="caption">"Uncharted"</span>
        </button>
      </div>
    </header>
    <main class="table">
      <div class="play-area">
        <Board key={play.outing.place} drifts={play.game.railway.land.drifts} shown={play.shown}>
          <Squares/>
          if play.has_arrived { <Arrival/> }
        </Board>
        <p class="news" role="status">{play.news}</p>
      </div>
      <div class="side-panel">
        <Ticket/>
        <Controls/>
      </div>
    </main>
    <Tooltips/>
  </div>
}
