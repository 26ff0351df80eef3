# Borrowed Track

A puzzle in which a little train has no spare rails, so it takes them from the countryside. It's a
web page of HTML and SVG, written in Stet. Stet's pages are experimental, and this one has been
tried only in Chromium.

    stet run --watch    # serves it at http://127.0.0.1:8080 (needs Node 22.15 or later)
    stet release        # writes the site to site/dist

## How to play

Choose a glowing tile. It's laid before the engine, its row slides shut, and the train runs on for
as long as the rails join. Drive through every station to collect its passengers.

- There are twelve maps, and **Uncharted** makes a new one, which can be shared by its address.
  You can also make your own, in the workshop.
- **Par** is the fewest pulls that win a map. It earns three stars, one or two pulls more earn two,
  and any other win earns one. The browser keeps your best for each of the twelve. A saved best
  that's below par can't be real, so it counts as none.
- Pointing at a tile shows what would slide. **Hint** marks the next pull of a shortest way to
  finish, if there's one within par plus one more pulls. **Show me** plays the recorded journey.
  Either can cost you the stars, as Help explains below.
- The browser keeps your unfinished journey on each map, until you win or start over. Show me sets
  it aside, and **Back to my journey** returns to it, unless you've started over or made a pull in
  the replay's game. If two tabs play one map, each has its own journey. The one that last moved
  or took a hint is kept, with its help if it had any.
- When Back or Forward returns to a map, it shows the journey that the browser keeps for it, with
  its help, as a reload would.
- A double click is one pull.
- On a phone held sideways, the buttons, the news and the count of pulls are beside the map, so play
  needs no scrolling. That layout is for windows from 560 to 960 pixels wide, and up to 480 high.
  In one that's under about 315 high, the squares shrink below 40 pixels.
- The arrow keys go around the map and Enter pulls. Press `?` for the other keys. A key does nothing
  while its button is disabled.

### Undo

Undo takes back each pull and each Start over, latest first, on every kind of map.

- After Start over, it brings back the journey that was dropped, and says "Your journey is back."
  The browser keeps that journey again, and Undo goes on through its pulls, one at a time.
- A Start over that drops no pulls adds no step, and loses none.
- Now you try, and Start over during Show me, drop the journey that Show me set aside, and Undo
  brings that one back, if it had any pulls. It's the one that Back to my journey would have
  returned to, so with two tabs on one map, it's the one that the browser kept.
- Starting again after a win of your own, with help or without, leaves nothing to undo.
- A journey that's still dropped is forgotten on a reload, on choosing Show me, and on leaving the
  map, for another or for the workshop.

### Help

Stars and bests are for wins without help.

- A journey is **helped** once Hint marks a tile in it. A Hint that finds no way to finish costs
  nothing. A game that you take over from Show me, by making a pull in it, is helped too.
- It stays helped through Undo, a reload, a look at another map and Back to my journey, even if it
  has no pulls. All the while, the ticket says "With help: no stars". During Show me, that's still
  about your own journey, and not the replay's game.
- Start over, Play it again and Now you try begin a journey that isn't helped. So does opening a map
  again after winning it, since a journey that's won isn't kept.
- Undo never takes help away. A dropped journey comes back helped if it was helped, and also if the
  journey that it replaces is. So a hint that's taken after Start over goes back with you, as it
  does when a pull is taken back.
- A helped win lights no stars, and leaves the map's best as it was. The map counts as finished:
  its stop is filled in, and an address that names no map goes past it.
- Only watching Show me finishes nothing, and doesn't make the journey that it set aside helped.
- The page can't know what you remember. If you take a hint or watch Show me, and then make the same
  pulls in a journey that isn't helped, you earn the stars.

### The workshop

**Make a map** opens the workshop. The browser keeps its one draft, playable or not.

- Choose a tile from the palette, and then the squares to put it on. Putting down a station that's
  already there moves it, and leaves meadow. Choose a row's arrow to turn it.
- The palette has an engine for each way that it can face. It goes on any square, and its one or two
  coaches follow the rails behind it. A coach that would be off the map isn't drawn, and counts as
  off the track.
- A name has up to 30 characters, counted as Unicode code points, and any more are cut off. It's
  shown just as typed, and a blank one is "My map".
- **Edit a copy**, on every map, replaces the draft with that map's start and name. Nothing else
  outside the workshop changes the draft.
- It first asks "Replace your draft?" **Keep it**, or Escape, leaves you on the map with nothing
  changed. It doesn't ask if the draft is the one that a new browser begins with, or is the same as
  the copy would be. For this, a blank name counts as "My map".
- Undo takes back each change to the draft, including **Replace it**, until the page is reloaded. So
  a draft that was replaced is still forgotten on a reload.
- What's typed in one visit to the name's field is one change, and a visit ends however you leave
  the field. Tabs share the draft, and a change from another tab can be undone like any other.
- By keyboard, Tab goes through the rows' arrows, the map, the palette and the coaches, and the arrow
  keys go around the last three. `z` is Undo and `m` goes to the map, as in a game.

**Play it** checks the draft, and gives the first of these that applies:

1. "Add a station."
2. "The train must stand on loose track that joins."
3. "The engine must start where its rails end."
4. "There's no way to win within 8 pulls."

If the search can't be finished, it says "There are too many ways to try. Take away some track."
Its limit is on work and not time, so every device agrees. It may take **3,000,000 steps**, where
each pull that it tries is 10 steps, and one more for each tile that the train runs. The hardest of
the twelve maps takes about 60,000.

The page scrolls as far as it takes to show the whole reason, on any phone. It does the same for
Copy link's answer.

A draft that passes opens as a **homemade** map.

- Its address holds the whole map, and is how its maker keeps it. **Copy link** copies that, or
  shows it for copying if the browser refuses. site/src/link.stet gives its form.
- An address gets the same checks as a draft. One that's damaged or fails a check opens the map that
  an address with no map would, and says "That link doesn't hold a map that can be played." One
  that's been edited into another playable map opens that map.
- The usual rules apply, including stars and help. Par is the fewest pulls, and Show me plays such a
  journey. Hint has the same limit as Play it, and may give up with "There are too many ways to
  try.", which costs nothing.
- Each keeps its own unfinished journey and help, and no best. One that differs in anything, even
  its name, is another map. Nothing done on it or in the workshop changes another map's journey,
  best or stars.

### What the brief leaves open

- Each row always slides the same way, which its arrow shows. Its far end is where the arrow is.
- A tile is never turned, and can be pulled only if it will join the engine's rails.
- Fields, woods and loose track can be dug up to make room. Water, bridges and stations only slide.
- The row slides before the tile is laid. So if the engine faces the row that you pull from, the
  ground that's displaced is whatever has just slid before it.
- The train stops at the last station that has passengers. On a closed loop, it stops after a lap.

## The rules that it keeps

Besides the proved rules below, these three must always hold. They're only tested.

- In one tab, no way of leaving a map and coming back loses a pull or the help of your unfinished
  journey.
- A key whose button is disabled changes nothing, in its own tab or another.
- Edit a copy never replaces your own drawing unless you agree.

### What's proved

These hold for every map and every pull. All but the last are about the game's rules, and not the
page that shows and saves them, which is only tested.

| Rule | Claimed on |
|-|-|
| The map always holds exactly the tiles that it began with, and each row keeps its direction. | `Game`, `Railway.pull` |
| The pulled row slides shut, and the displaced ground fills its far end. Every other row stays still, apart from the square where the new tile is laid. | `Railway.pull` |
| A row with any part of the train on it doesn't slide. It changes only where the new tile is laid, and nothing changes under the train. | `Railway.pull` |
| The train always stands on one unbroken line of rails, and goes forward only across rails that join. | `Railway`, `Railway.pull`, `Car.next` |
| The train runs until the rails end, everyone is aboard or it has made a lap, and no further. | `Railway.pull` |
| Only loose track is pulled, and it ends up before the engine. Water, bridges and stations are never dug up. | `Railway.pull` |
| A pull is allowed just when someone is waiting, the tile is loose track that would join, its row is free of the train, and the square before the engine has only ground or loose track once the row has slid. One that's refused changes nothing. | `Railway.refusal`, `Railway.pull` |
| No station is on a map twice. Someone waits at each one to begin with, and nowhere else. They board when the engine comes to their station, and not otherwise. | `Railway.of`, `Railway`, `Railway.pull` |
| Working out a pull always ends, and never panics. | `Railway.pull` |
| A game begins at its map's start. A pull in it does just what the rules above say, and counts as one. It's stuck just when someone is waiting and no pull is allowed. | `Game.new`, `Game.pull`, `Game.is_stuck` |
| The same pulls from the start give the very same map and train, with help or without. | `Game` |
| A new game isn't helped. Taking help marks it, and changes nothing else. Making a pull or taking one back never changes whether it's helped, and neither a pull, a hint nor Undo ever takes help away. | `Game`, `Game.new`, `Game.accept_help`, `Game.pull`, `Timeline`, `Timeline.undo` |
| Start over begins a new game. After a win of your own, it leaves nothing to undo. Otherwise Undo keeps all its steps, and gains one just when some pulls are dropped. | `Timeline.start_over` |
| Undo takes back the latest step, and no other. While there are pulls, that's the last of them. A dropped journey comes back helped just when it was, or the one that it replaces is. | `Timeline.pull`, `Timeline.undo` |
| If a journey has pulls and isn't won, Start over and then Undo leave its map, train, passengers, pulls and help just as they were, along with all that could be undone. | `undo_takes_back_start_over` |
| Undo never brings a journey from one map onto another. | `Timeline` |
| A game has a score just when everyone is aboard: its count of pulls, and whether it was helped. Only such a score can be recorded as a best. | `Game.win` |
| Recording a helped win changes no best, and notes the map as won with help. Any other win becomes the map's best, unless its best is better already. Other maps keep theirs. | `Progress.record` |
| A saved best counts just when it isn't below par. | `Progress.real_best` |
| Saving a journey keeps its pulls and its help, in place of whatever any tab had saved for that map. Saving one that's won, or has neither pulls nor help, erases what was there. Other maps keep theirs. | `Unfinished.keep` |
| Unless it gives up, the search behind Hint finds a shortest way to win. It finds none only if there's none within the number of pulls that it was asked to try. | `shortest_journey`, `search` |
| An uncharted map has a par of five or six, which can't be beaten. | `survey` |
| A homemade map that's opened has a complete journey, and its par is the fewest pulls. It starts with just the tiles, arrows, train and name of its design. All the rules above hold on it. | `Outing`, `Puzzle` |
| A design gets one of Play it's first three refusals just when that's the first check that it fails. It's said to have no way to win only if there's none within 8 pulls, and none passes with a par above 8. | `inspect`, `start_of` |
| The text that's written for a design's address reads back as exactly that design: its tiles, arrows, train and name. A name changes for play only if it's blank. | `reads_back`, `Design.named` |
| A design has no station twice. Putting down a tile changes that square alone, apart from the meadow that a moved station leaves. Turning an arrow changes that row alone. | `Design`, `Design.put`, `Design.turn` |
| A count of pulls is worth the stars that are listed above. | `stars_for` |
| No address names a numbered map that isn't there. | `place_in` |
| The page asks for no sound while Sound is off, and animates a move only after the browser has said that reduced motion is off. | the top of app.stet |

The proofs stop here:

- **Saving.** They don't say when the page saves, or which map and par it uses for a journey or a
  best. So it isn't proved that your journey is still there when you come back, or that another tab
  leaves it alone.
- **Help and Undo.** It's only tested that Hint and Show me mark a game as helped, that help outlasts
  a reload, another map and Show me, and that a helped win lights no stars. So is when the page
  forgets a dropped journey, and which one it drops during Show me.
- **The rest of the page.** They don't say which square a click pulls, how far Hint looks, which
  design Play it and Edit a copy use, or that a link gets through the address bar unchanged. The
  table's last row rests on Stet's experimental model of a page, and leaves out the style sheets' own
  animations.
- **Searches.** They don't say that a search is quick, or when it gives up. So a homemade map that
  can be won may still be refused for having too many ways to try.
- **Ending.** Only a pull is proved to end without a panic, and every proof assumes that memory
  doesn't run out. Making an uncharted map isn't proved to end, but every seed has been tried.
- **Rails and refusals.** They take as given which sides each shape of rail joins, and don't say
  which reason is given for refusing a pull.

### What's checked as it runs

Every map has a recorded complete journey. That's checked each time that a map is made, by playing
the journey through the rules. It's proved that the check passes just the journeys that win, and
that no `Puzzle` can be made without one.

### What's only tested

- That all twelve maps pass that check, and that their pars can't be beaten. The proved search finds
  no shorter journey on any of them.
- That copies of the twelve pass the workshop's checks within the limit, with the same start and par.
- That Play it, a homemade address and Hint answer within five seconds. That's timed in Chromium, on
  maps that use up the whole limit. Opening the slowest that was found took 0.3 seconds, and 1.3
  with the processor slowed six times.
- That a link opens the same map in another browser, that its form stays as it is, and that one
  that's cut short or damaged is refused.
- The workshop's page: drawing, Undo, the saved draft, two tabs, Copy link, the keys, the fit on
  phones, and that it leaves every map's journey alone.
- That each visit to the name's field is one step for Undo, by nine ways of leaving it.
- That Edit a copy asks just when the draft holds some work that the copy would lose, even another
  tab's, and changes nothing unless you choose Replace it.
- That an uncharted address keeps its map. The tests fix what 62 seeds give, and open one of them
  in the page. Each of the 99,999 seeds was also tried once, in a native build and outside the
  tests. All gave a map, and the slowest took 0.4 seconds.
- That a second, plain version of the rules agrees, on generated games, on recorded journeys and on
  the pars of generated designs.
- That the page shows what the rules did. It's played beside the plain version on all twelve maps,
  and its tiles, cars, padlocks and ticket are compared after each pull, refusal and undo.
- That an unfinished journey is saved, and comes back after a reload, another map or the replay.
- That in one tab, each kind of map comes back as it was left, through a random run of typed
  addresses, stops, the workshop, reloads, Back and Forward. That's in test/in_chromium.py, since a
  page test's Back never shows a page that the browser has kept.
- That a journey that Undo brings back is shown as it was on each kind of map, and is saved again.
  That one that's still dropped is forgotten on a reload, on leaving the map and on Show me.
- That help is marked, shown and brought back, and that only a win without it changes the stars or
  the best. The page is played beside a plain version of those rules, through hints, undos, Start
  overs, replays, reloads and other maps.
- That a key whose button is disabled changes nothing that's shown or saved, in its own tab or
  another.
- That no map shows a best that's below its par.
- That play needs no scrolling on a sideways phone, in 31 windows from 568 by 320 to 956 by 440.
- That each of Play it's refusals, and Copy link's answer, is all on the screen, in 16 windows from
  280 by 653 to 956 by 440.
- The rest of the page: the pictures, the preview, the animation, the reasons for refusals, hints,
  the replay, the stars that it shows, saving, keys and the fit on an upright phone.
- That the map's marks show in a high-contrast theme, and that the browser plays each sound. Those
  are in test/in_chromium.py. Nothing checks whether the sounds are pleasant.

To run it all, use `stet prove --thorough` and `stet test --thorough --scripts`. Some tests need
Chromium, and that script needs Python 3.10 or later too.

## The code

It's all in site/src.

| Part | Files |
|-|-|
| The rules | grid, tile, landscape, train, railway, puzzle, game, timeline (what Undo goes back through) |
| The maps | atlas (the twelve), sketch (their notation), surveyor (new ones), solver, outing |
| Homemade maps | design, inspector (its checks), link (its address) |
| What's shown and said, as plain functions | scene, motion, words |
| The page's state | play, workshop, stage, progress, unfinished, sound |
| The views | app, commands, and views/ |

The page uses Stet's look, icons, dialog, tooltips, shortcuts and, in the workshop, extra/undo. A
game's Undo keeps a plain list instead, since a claim can't say what extra/undo's history holds. The
page also leaves out widgets/list_keys, which moves along one list, where the map's arrow keys move
in two directions. The palette needs none, since it's made of the browser's own radio buttons.
