# Reviews

## 2027-01-09, at 26c48eb

One bug was found. Everything below was seen in the built site, in Chromium.

### Bug: `r` in a tab with no pulls erases the journey that another tab has saved

**Input.** In a new browser, open `?map=12` in two tabs. In the first, pull d4 a1 d4 a2 d5. In the
second, which shows 0 pulls and has Start over disabled, press `r`. Then reload the first.

**The right answer** is 5 pulls and "The train is where you left it.", as it is without the `r`.
README.md says that of two tabs on one map, "the one that last moved or took a hint is kept", and the
second tab did neither. It also says that a Start over that drops no pulls loses no step. The key
should do nothing while its button is disabled, as the keys for Undo and Hint do.

**What it did.** The first tab comes back with 0 pulls and Undo disabled, so the journey is gone.
Nothing in either tab shows that it was erased, and `z` in the second doesn't bring it back. A look
at another map, or choosing Show me, loses it just as the reload does.

### For the owner to decide

README.md or the ticket allows each of these, but each could hurt a player.

- **Show me forgets a dropped journey at once, and it's the button under Start over.** On map 3,
  pull e3 b6, press `r`, and choose Show me: no Undo, and no Back to my journey.
- **One pull in a stopped replay replaces your own journey for good.** On map 3, pull e3 b6, choose
  Show me and Stop, and pull g1. Undo leaves 0 pulls, with help, and Back to my journey has gone. The
  news had said only "You can take it from here."
- **Show me can lose a tab's journey when there are two tabs.** Open map 3 in both. Pull e3 g1 in
  one, and win in the other. Show me in the first then offers no way back, and nor does Start over
  and Undo.
- **A hint after Start over costs the old journey its stars.** On map 3, pull e3 b6, press `r`, `h`
  and `z`, and pull e6: "3 pulls, with help", though the hint marked only the first pull. Watching
  all of Show me and then copying it earns three stars and a best.
- **A homemade map that can be won may be refused.** This one can be won in 8 pulls, but uses up the
  search's limit, and its address says "That link doesn't hold a map that can be played.":
  `?homemade=41-IFptJoLmIHZHammmImmXmFXBFZommmIJcJmmIIpZHtWEWEWWb2S1`. It was 1 of 61 random maps
  that could be won.

### What else was tried, with no bug found

- About 9,600 random steps (pulls, refusals, Undo, Start over, Hint, Show me and reloads) beside a
  separate model, comparing every square, the count of pulls, help and stars. They covered the
  twelve maps, twelve uncharted ones and 60 homemade ones.
- A separate search, which agreed on those 84 pars, on the hints' counts, and on 442 designs that
  were refused. On 250 more uncharted maps, no hint took over 0.2 seconds.
- Double clicks on buttons that give way to another, such as Back to my journey and Play it, and a
  double tap on Play it again. Start over, Undo and leaving the map in mid-move. The browser's Back.
  Keys while How to play is open.
- Storage that's full or blocked, in a game, during Show me and in the workshop.
- Names that are blank, too long, or hold markup, emoji or a right-to-left mark. Addresses that are
  cut short, damaged, out of range or have more added.

No other browser and no real phone was tried.
