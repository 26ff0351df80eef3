# Borrowed Track

A puzzle in which a little train has no spare rails, so it takes them from the countryside. It's a
web page of HTML and SVG, written in Stet. Stet's pages are experimental, and this one has been
tried only in Chromium.

    stet run --watch    # serves it at http://127.0.0.1:8080 (needs Node 22.15 or later)
    stet release        # writes the site to site/dist

## How to play

Choose a glowing tile. It's laid before the engine, its row slides shut, and the train runs on for
as long as the rails join. Drive through every station to collect its passengers.

- There are twelve maps, and **Uncharted** makes a new one, which can be shared by its address.
- **Par** is the fewest pulls that win a map. It earns three stars, one or two pulls more earn two,
  and any other win earns one. The browser keeps your best for each of the twelve.
- Pointing at a tile shows what would slide. **Hint** marks the next pull of a shortest way to
  finish, if there's one within par plus one more pulls. **Show me** plays the recorded journey,
  which earns no stars.
- The arrow keys go around the map and Enter pulls. Press `?` for the other keys.

The brief leaves some things open, and here they're decided like this:

- Each row always slides the same way, which its arrow shows. Its far end is where the arrow is.
- A tile is never turned, and can be pulled only if it will join the engine's rails.
- Fields, woods and loose track can be dug up to make room. Water, bridges and stations only slide.
- The row slides before the tile is laid. So if the engine faces the row that you pull from, the
  ground that's displaced is whatever has just slid before it.
- The train stops at the last station that has passengers. On a closed loop, it stops after a lap.

## The rules that it keeps

These are proved, for every map and every pull that returns:

| Rule | Claimed on |
|-|-|
| The map always holds exactly the tiles that it began with. | `Game`, `Railway.pull` |
| A row with any part of the train on it doesn't slide. It changes only where the new tile is laid, and nothing changes under the train. | `Railway.pull` |
| The train always stands on one unbroken line of rails, and goes forward only across rails that join. | `Railway`, `Railway.pull`, `Car.next` |
| Only loose track is pulled, and it ends up before the engine. Water, bridges and stations are never dug up. | `Railway.pull` |
| A station's passengers board when the engine comes to it, and not otherwise. | `Railway.pull` |
| A pull that's refused changes nothing. | `Railway.pull`, `Game.pull` |

Every map has a recorded complete journey. That's checked each time that a map is made, by playing
the journey through the rules, and it's proved that no `Puzzle` can be made without passing.

These are only tested:

- That a fair pull is allowed, that the right tiles slide the right way, and that the train runs as
  far as it should. Generated games are compared with a second, plain version of the rules.
- That all twelve maps pass their check, and that par can't be beaten on them or on 25 uncharted
  maps. The search for an uncharted map isn't proved to end. In 60 tries it took at most 0.2 seconds.
- All that the page shows and does: the drawing, the animation, hints, the replay, stars, saving,
  keys and the fit on a phone. The tests check when each sound is due, but nothing checks how it
  sounds.

To run it all, use `stet prove --thorough` and `stet test --thorough --scripts`. Some tests need
Chromium.

## The code

It's all in site/src.

| Part | Files |
|-|-|
| The rules | grid, tile, landscape, train, railway, puzzle, game |
| The maps | atlas (the twelve), sketch (their notation), surveyor (new ones), solver, outing |
| What's shown and said, as plain functions | scene, motion, words |
| The page's state | play, stage, progress, sound |
| The views | app, commands, and views/ |

The page uses Stet's look, icons, dialog, tooltips, shortcuts and extra/undo. It leaves out
widgets/list_keys, which moves along one list, where the map's arrow keys move in two directions.
