import ./atlas
import ./play
import ./views/board { Board }
import ./views/controls { Controls }
import ./views/squares { Squares }
import ./views/ticket { Ticket }

view Page() {
  chapter = atlas.chapters[0]

  <div class="page light">
    <header class="masthead"><h1>"Borrowed Track"</h1></header>
    <main class="table">
      <div class="play-area">
        <Board railway={play.game.railway} scene={play.shown}><Squares/></Board>
        <p class="news" role="status">{play.news}</p>
      </div>
      <div class="side-panel">
        <Ticket label="Map 1" title={chapter.title} advice={chapter.advice}/>
        <Controls/>
      </div>
    </main>
  </div>
}
