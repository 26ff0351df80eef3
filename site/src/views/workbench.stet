// The workshop: the draft in its tray, and the things to draw it with.
import icons { Icon }
import ../design { default_name }
import ../grid { Row, row_count }
import ../scene { on_the_bench }
import ../workshop
import ./board { Board }
import ./palette { Palette }
import ./squares { DraftSquares }

pub view Workbench() {
  // A field for a Name would refuse one that's too long, where this lets `rename` cut it short.
  name: Text = workshop.draft.name

  <main class="workbench">
    <div class="draft">
      <Board drifts={workshop.draft.drifts} shown={on_the_bench(workshop.draft)}>
        for row in 0..row_count { <Arrow row={row}/> }
        <DraftSquares/>
      </Board>
    </div>
    <section class="kit" aria-label="Workshop">
      <h2>"Workshop"</h2>
      <Palette/>
      <div class="finish">
        <label>
          <span class="caption">"Name"</span>
          <input
            autocomplete="off"
            placeholder={default_name}
            value={name}
            on.input={workshop.rename(value)}
            on.blur={workshop.leave_name()}
          />
        </label>
        <button disabled={not workshop.can_undo} on.click={workshop.undo()}>
          <Icon name={icons.undo_2}/>"Undo"
        </button>
        <button class="primary" on.click={workshop.play_it()}>
          <Icon name={icons.play}/>"Play it"
        </button>
      </div>
      <p id={workshop.news_id} class="news" role="status">{workshop.news}</p>
    </section>
  </main>
}

// A button that lies over a row's arrow.
view Arrow(row: Row) {
  drift = workshop.draft.drifts[row]

  <button
    class="plain arrow"
    class.at-west={drift == :east}
    style.--row={row}
    aria-label="Turn row {row + 1}, which slides {drift.name}"
    on.click={workshop.turn(row)}
  ></button>
}
