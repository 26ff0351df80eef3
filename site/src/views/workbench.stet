// The workshop: the draft in its tray, and the things to draw it with.
import icons { Icon }
import ../scene { on_the_bench }
import ../workshop
import ./board { Board }
import ./palette { Palette }
import ./squares { DraftSquares }

pub view Workbench() {
  <main class="workbench">
    <div class="draft">
      <Board drifts={workshop.draft.drifts} shown={on_the_bench(workshop.draft)}>
        <DraftSquares/>
      </Board>
    </div>
    <section class="kit" aria-label="Workshop">
      <h2>"Workshop"</h2>
      <Palette/>
      <div class="finish">
        <button disabled={not workshop.can_undo} on.click={workshop.undo()}>
          <Icon name={icons.undo_2}/>"Undo"
        </button>
      </div>
      <p class="news" role="status">{workshop.news}</p>
    </section>
  </main>
}
