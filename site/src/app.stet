import widgets/dialog { ConfirmDialog }
import widgets/shortcuts { Listener }
import widgets/tooltips { Tooltips }
import ./commands { Order, commands }
import ./navigation
import ./play
import ./sound { BrowserSpeaker, Speaker }
import ./views/arrival { Arrival }
import ./views/board { Board }
import ./views/controls { Controls }
import ./views/help { Help }
import ./views/map_tools { MapTools }
import ./views/masthead { Masthead }
import ./views/measures { board_height, board_width }
import ./views/squares { GameSquares, focus_map }
import ./views/ticket { Ticket }
import ./views/workbench { Workbench }
import ./workshop

with Speaker = BrowserSpeaker {}

// Nothing is played while the sound is off.
claim before Speaker.play(_) { sound.is_on }

// No animation begins for a player who has asked for reduced motion.
claim before Window.next_frame() {
  Window.matches_media("(prefers-reduced-motion: reduce)") returned false
}

var shows_help = false
var listener = Listener()

fn obey(order: Order) {
  match order {
    :undo => if navigation.is_in_workshop { workshop.undo() } else { play.undo() }
    :start_over | :hint if navigation.is_in_workshop => {}
    :start_over => play.start_over()
    :hint => play.ask_for_hint()
    :focus_map => focus_map()
    :help => @shows_help = true
  }
}

view Page() {
  title: Text = if navigation.is_in_workshop { "Workshop" } else { play.outing.title }

  <title>"{title} · Borrowed Track"</title>
  <div
    class="page light"
    style.--board-aspect={board_width / board_height}
    on.keydown={if @listener.press(event, commands) is some(order) { obey(order) }}
  >
    <Masthead on.help={@shows_help = true}/>
    if navigation.is_in_workshop { <Workbench/> } else { <Table/> }
    if @shows_help { <Help on.close={@shows_help = false}/> }
    <ConfirmDialog/>
    <Tooltips/>
  </div>
}

view Table() {
  <main class="table">
    <div class="play-area">
      <Board key={play.outing.place} drifts={play.game.railway.land.drifts} shown={play.shown}>
        <GameSquares/>
      </Board>
      <p class="news" role="status">{play.news}</p>
      if play.has_arrived { <Arrival/> }
    </div>
    <div class="side-panel">
      <Ticket/>
      <Controls/>
      <MapTools/>
    </div>
  </main>
}
