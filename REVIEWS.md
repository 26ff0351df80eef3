# Reviews

## 2027-01-09, at 26c48eb

One bug was found. Everything below was seen in the built site, in Chromium.

### Bug: `r` in a tab with no pulls erases the journey that another tab has saved

**Input.** In a new browser, open `?map=12` in two tabs. In the first, pull d4 a1 d4 a2 d5. In the
second, which shows 0 pulls and has Start over disabled, press `r`. Then reload the first.

**The right answer** is 5 pulls and "The train is where you left it.", as it is without the `r`.
README.md says that of two tabs on one map, "the one that last moved or took a hint is kept", and the
second tab did neither. It also says that a Start over that drops no pulls loses no step. The key
should do nothing while its button is disabled, as the keys for Undo and Hint do.

**What it did.** The first tab comes back with 0 pulls and Undo disabled, so the journey is gone.
Nothing in either tab shows that it was erased, and `z` in the second doesn't bring it back. A look
at another map, or choosing Show me, loses it just as the reload does.

### For the owner to decide

README.md or the ticket allows each of these, but each could hurt a player.

- **Show me forgets a dropped journey at once, and it's the button under Start over.** On map 3,
  pull e3 b6, press `r`, and choose Show me: no Undo, and no Back to my journey.
- **One pull in a stopped replay replaces your own journey for good.** On map 3, pull e3 b6, choose
  Show me and Stop, and pull g1. Undo leaves 0 pulls, with help, and Back to my journey has gone. The
  news had said only "You can take it from here."
- **Show me can lose a tab's journey when there are two tabs.** Open map 3 in both. Pull e3 g1 in
  one, and win in the other. Show me in the first then offers no way back, and nor does Start over
  and Undo.
- **A hint after Start over costs the old journey its stars.** On map 3, pull e3 b6, press `r`, `h`
  and `z`, and pull e6: "3 pulls, with help", though the hint marked only the first pull. Watching
  all of Show me and then copying it earns three stars and a best.
- **A homemade map that can be won may be refused.** This one can be won in 8 pulls, but uses up the
  search's limit, and its address says "That link doesn't hold a map that can be played.":
  `?homemade=41-IFptJoLmIHZHammmImmXmFXBFZommmIJcJmmIIpZHtWEWEWWb2S1`. It was 1 of 61 random maps
  that could be won.

### What else was tried, with no bug found

- About 9,600 random steps (pulls, refusals, Undo, Start over, Hint, Show me and reloads) beside a
  separate model, comparing every square, the count of pulls, help and stars. They covered the
  twelve maps, twelve uncharted ones and 60 homemade ones.
- A separate search, which agreed on those 84 pars, on the hints' counts, and on 442 designs that
  were refused. On 250 more uncharted maps, no hint took over 0.2 seconds.
- Double clicks on buttons that give way to another, such as Back to my journey and Play it, and a
  double tap on Play it again. Start over, Undo and leaving the map in mid-move. The browser's Back.
  Keys while How to play is open.
- Storage that's full or blocked, in a game, during Show me and in the workshop.
- Names that are blank, too long, or hold markup, emoji or a right-to-left mark. Addresses that are
  cut short, damaged, out of range or have more added.

No other browser and no real phone was tried.

## 2027-01-09, a second review, at 024db37

This one looked where the first didn't. It found three bugs, of which the last two are small. The
first review's bug is still there. Everything below was seen in the built site, in Chromium.

### Bug: in one tab, the browser's Back brings up an old journey, which then replaces the saved one

**Input.** In a new browser, open `?map=12` and pull d4. In the same tab, type `?map=2` into the
address bar, so that the page loads again. Choose map 12, and pull a1 d4 a2 d5, which makes 5 pulls.
Press the browser's Back twice, which returns to `?map=12`.

**The right answer** is 5 pulls and "The train is where you left it.", as it is if map 2 was chosen
by its stop. README.md says that the browser keeps your journey on each map "until you win or start
over". Its exception is for two tabs, and this is one.

**What it did.** It shows 1 pull, with no sign that a later journey is saved. Pull a1 and reload: 2
pulls, and the journey of 5 is gone for good. `stet run` does the same as the released files.

Help is lost in the same way, though README.md says that it outlasts a reload and a look at another
map. On map 3, pull e3, type `?map=2`, choose map 3 and press `h`: "With help: no stars". Press Back
twice, and pull b6 e6: "3 pulls, and it can't be done in fewer.", with a best of 3.

### Bug: after the browser's Back, one Undo in the workshop takes back two visits' typing

**Input.** In a new browser, open `?map=3`, choose Make a map, and type "Fenland" as the name. With
the cursor still in the field, press the browser's Back. Pull e3, choose Make a map, add "s" to the
name, and choose Undo.

**The right answer** is "Fenland", as it is if the workshop was left by map 3's stop. README.md says
that Undo takes back each change, and that what's typed in one visit to the field is one change.

**What it did.** The name is blank and Undo is disabled, so "Fenland" has to be typed again.

### Bug: a name that's typed in another tab is undone a letter at a time

**Input.** In a new browser, open `?workshop` in two tabs. Type "Fenland" as the name in the first,
and leave the field. Choose Undo in the second.

**The right answer** is a blank name, as Undo in the first tab gives. README.md says that one visit's
typing is one change, and that a change from another tab "can be undone like any other".

**What it did.** The name is "Fenlan", and further Undos give "Fenla" and "Fenl".

### For the owner to decide

README.md allows each of these, or doesn't speak of it, but each could hurt a player.

- **Edit a copy and a reload lose a draft for good.** Draw in the workshop, open map 3, choose Edit a
  copy, and reload. Nothing warned that the draft would be replaced, and Undo is disabled. A draft
  that can't be played yet has no link to keep it by.
- **On a small phone, Play it can seem to do nothing.** At 360 by 640 and at 667 by 330, the button
  is on the screen, but the reason for a refusal is below its edge, and isn't scrolled to.
- **Large text pushes the page off the side of a phone.** At 390 pixels wide, with the browser's font
  at 24 pixels, the page is 480 wide. Maps 10 to 12 and part of Show me need scrolling sideways. With
  the usual font, the stops begin to run off below 320 pixels.
- **A mistyped uncharted address opens another map without a word.** `?uncharted=4242.`, with a
  sentence's full stop, opens map 1 in a new browser. A damaged homemade link says that it's damaged.

### What else was tried, with no bug found

- 348 animated pulls and 711 refusals on 69 homemade maps, beside a separate model, comparing the
  preview, the news and the reasons, and checking each frame for a jump. 238 of the pulls ended in a
  lap, and 51 pulled the tile that was already before the engine.
- About 1,000 random steps in the workshop, in two tabs, comparing their pictures, Undo and Play it's
  links. Names typed through an input method, into a full field, and with the shortcuts' letters.
  Links whose names hold a line break, a NUL, a byte order mark or only unseen spaces.
- Copies of 319 uncharted maps, which all kept their start and par. None of those maps took over 0.5
  seconds to open, and none of 2,000 hints after random pulls took over 0.2.
- A journey of 1,000 pulls, 2,000 saved homemade journeys, saved text that's cut short, a frozen tab,
  a reload during the winning move, and Sound turned off in another tab.
- A double click or a held Enter on the winning pull, and playing by keyboard alone.
- 338 sizes of window, with a mouse and with touch, in a game, a stopped replay, a win and the
  workshop. Apart from the above, the worst was a few pixels of sideways scrolling.

No other browser and no real phone was tried.
