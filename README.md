# Borrowed Track

Borrowed Track is a puzzle about a little train that has no spare rails, so it takes them from the
countryside. Each move, called a *pull*, takes a track tile out of the map and lays it before the
engine. The row that it came from slides shut, and carries its stations, lakes and other rails
along. You win by driving through every station to collect its passengers, in as few pulls as you
can. There are twelve maps, and the page can make new ones, or you can draw your own.

It's a web page of HTML and SVG, written in Stet, and it has no server. Stet's pages are
experimental, and this one has been tried only in Chromium.

## Run it, and win the first map

You need Stet, and Node 22.15 or later. In the project's folder, run:

    stet run

1. Open <http://127.0.0.1:8080/?map=1>. The train is in the third row, and two gaps in the rails
   keep it from Alder station. Two tiles are glowing.
2. Click the glowing tile in the second row. It's laid in the first gap, and the line under the map
   says "The train ran 2 tiles."
3. Once the train has stopped, click the glowing tile in the fifth row. The train pulls into Alder,
   and a card with three stars says "2 pulls, and it can't be done in fewer."

Press Ctrl+C to stop serving the page. `stet run --watch` rebuilds it as you edit, and
`stet release` writes the finished site to site/dist.

## The rules that must always hold

1. A map always holds exactly the tiles that it began with, and each row always slides the way that
   its arrow shows.
2. A row with any part of the train on it doesn't slide. It changes only where the new tile is laid,
   and nothing changes under the train.
3. The train always stands on one unbroken line of rails, and goes forward only across rails that
   join.
4. Every map has a recorded complete journey.
5. In one tab, no way of leaving a map and coming back loses a pull or the help of your unfinished
   journey.
6. A key whose button is disabled changes nothing, in its own tab or another.
7. Edit a copy never replaces your own drawing unless you agree.

The first three are proved, the fourth is checked each time that a map is made, and the last three
are only tested. Whatever else is listed under [What's proved](#whats-proved) must always hold too.

## The rules of play

### Pulling a tile

- A pull is allowed just when someone is still waiting, the tile is loose track that would join the
  engine's rails, its row is free of the train, and the square before the engine can be dug up once
  the row has slid. A pull that's refused changes nothing.
- Fields, woods and loose track can be dug up. Water, bridges and stations only slide.
- The row slides shut first, and then the tile is laid before the engine. It's never turned. The
  ground that it displaces fills the row's far end, which is where the arrow is. So if the engine
  faces the row that you pull from, that ground is whatever has just slid before it. No other tile
  moves.
- The train then runs until the rails end, everyone is aboard, or it has made one lap of a closed
  loop. You're stuck when someone is waiting and no tile can be pulled.
- No station is on a map twice. Someone waits at each one to begin with, and nowhere else. They
  board when the engine comes to their station, and not otherwise.

### Maps, stars and bests

- The twelve maps are the stops along the top of the page. **Uncharted** makes a new map, with a par
  of five or six, which can be shared by its address.
- **Par** is the fewest pulls that win a map. It earns three stars, one or two pulls more earn two,
  and any other win earns one.
- The browser keeps your best for each of the twelve. A saved best that's below par can't be real,
  so it counts as none.
- Winning one of the twelve, with help or without, finishes it and fills in its stop. An address
  that names no map opens the first that isn't finished, or map 1 if they all are.

### Hint, Show me and help

- **Hint** marks the next pull of a shortest way to finish, if there's one within par plus one more
  pulls. **Show me** plays the recorded journey, which is called the *replay*, in a game of its own.
- A journey is **helped** once Hint marks a tile in it. So is a game that you take over from the
  replay, by making a pull in it. A Hint that marks nothing is free. Only watching the replay
  finishes nothing, and doesn't make your own journey helped.
- A helped win lights no stars, and leaves the map's best as it was.
- The ticket says "With help: no stars" for as long as your journey is helped. During Show me,
  that's still about your own journey, and not the replay's game.
- Undo never takes help away. A journey that it brings back is helped if it was before, and also if
  the journey that it replaces is. So a hint that's taken after Start over goes back with you, as it
  does when a pull is taken back.
- The page can't know what you remember. If you take a hint or watch the replay, and then make the
  same pulls in a journey that isn't helped, you earn the stars.

### Undo, and what keeps or forgets a journey

Your *journey* on a map is the pulls that you've made there, and whether you've had help. These
rules are the same on every kind of map.

- **The browser keeps** one unfinished journey for each map, even if it has help and no pulls. That
  journey is what you see whenever you come to the map, even by a reload, Back or Forward.
- **A win** ends the journey, so the browser no longer keeps it. Opening the map again begins a new
  one, and starting again after a win of your own, with help or without, leaves nothing to undo.
- **Start over** drops the journey and begins a new one, as Play it again and Now you try do. A new
  journey is never helped.
- **Undo** takes back each pull and each Start over, latest first. When it brings back a dropped
  journey, it says "Your journey is back.", and the browser keeps that journey again. A Start over
  that drops no pulls adds no step for Undo, and loses none.
- **A journey that's still dropped is forgotten** on a reload, on choosing Show me, and on leaving
  the map, for another or for the workshop.
- **Show me** sets your journey aside, and Back to my journey returns to it. If you make a pull in
  the replay's game, that game becomes your journey instead. If you choose Start over or Now you try
  there, it's the journey that was set aside that's dropped.
- **Two tabs** on one map each have their own journey. The browser keeps the one that last moved or
  took a hint, and that's the one that Show me sets aside.

### The mouse, the keys and phones

- A tile glows when it can be pulled, and pointing at it shows what would slide. A double click is
  one pull.
- The arrow keys go around the map, and Enter pulls. Press `?` for the other keys.
- In the workshop, Tab goes through the rows' arrows, the map, the palette and the coaches, and the
  arrow keys go around the last three. `z` is Undo and `m` goes to the map, as in a game.
- On a phone held sideways, the buttons, the news and the count of pulls are beside the map, so play
  needs no scrolling. That layout is for windows from 560 to 960 pixels wide, and up to 480 high.
  In one that's under about 315 high, the squares shrink below 40 pixels.
- On any phone, the page scrolls as far as it takes to show the whole answer to Play it or Copy
  link.

## The rules for making a map

### The workshop

**Make a map** opens the workshop. The browser keeps its one draft, playable or not, and all its
tabs share that draft.

- Choose a tile from the palette, and then the squares to put it on. That changes no other square,
  except that a station that's already on the map moves, and leaves meadow. Choose a row's arrow to
  turn that row alone.
- The palette has an engine for each way that it can face. It goes on any square, and its one or two
  coaches follow the rails behind it. A coach that would be off the map isn't drawn, and counts as
  off the track.
- A name has up to 30 characters, counted as Unicode code points, and any more are cut off. It's
  shown just as typed, and a blank one is "My map".
- Undo takes back each change to the draft, including another tab's, until the page is reloaded.
  What you type in one visit to this tab's name field is one change, and a visit ends however you
  leave the field.

### Edit a copy

**Edit a copy**, on every map, replaces the draft with that map's start and name. Nothing else
outside the workshop changes the draft.

- It first asks "Replace your draft?" **Keep it**, or Escape, leaves you on the map with nothing
  changed. It doesn't ask if the draft is the one that a new browser begins with, or is the same as
  the copy would be. For this, a blank name counts as "My map".
- **Replace it** is a change that Undo can take back. So the draft that it replaced is forgotten on
  a reload.

### Play it

**Play it** checks the draft, and gives the first of these that applies:

1. "Add a station."
2. "The train must stand on loose track that joins."
3. "The engine must start where its rails end."
4. "There's no way to win within 8 pulls."

If the search can't be finished, it says "There are too many ways to try. Take away some track."
Its limit is on work and not time, so every device agrees. It may take 3,000,000 steps, where each
pull that it tries is 10 steps, and one more for each tile that the train runs. The hardest of the
twelve maps takes about 60,000.

### Homemade maps

A draft that passes opens as a **homemade** map, with just the tiles, arrows, train and name that
were drawn.

- Its address holds the whole map, and is how its maker keeps it. **Copy link** copies that, or
  shows it for copying if the browser refuses. site/src/link.stet gives its form.
- An address gets the same checks as a draft. One that's damaged or fails a check opens the map that
  an address with no map would, and says "That link doesn't hold a map that can be played." One
  that's been edited into another playable map opens that map.
- The rules of play apply, including stars and help, but it has no best. Show me plays a journey at
  par. Hint has the same limit as Play it, and may give up with "There are too many ways to try."
- One that differs in anything, even its name, is another map. Nothing done on it or in the workshop
  changes another map's journey, best or stars.

## Known limits

- A name that's typed in another tab is undone a letter at a time.
- With the browser's font at 24 pixels, the page is wider than a phone that's 390 pixels wide.
- A mistyped `?map=` or `?uncharted=` opens the map that an address with no map would, without a
  word.

## What's proved, and what's only tested

To check it all, run `stet prove --thorough` and then `stet test --thorough --scripts`. Some tests
need Chromium, and test/in_chromium.py needs Python 3.10 or later too.

### What's proved

These hold for every map and every pull. All but the last are about the game's rules, and not the
page that shows and saves them.

| What's proved | Claimed on |
|-|-|
| The first three rules that must always hold are never broken. | `Railway`, `Railway.pull`, `Car.next`, `Game` |
| Every rule under [Pulling a tile](#pulling-a-tile) holds. Working out a pull always ends, and never panics. | `Railway.of`, `Railway`, `Railway.refusal`, `Railway.pull`, `Game.is_stuck` |
| A game begins at its map's start, follows those rules, and counts each pull as one. The same pulls from the start give the very same map and train, with help or without. | `Game`, `Game.new`, `Game.pull` |
| The check for a recorded journey passes just the journeys that win, and no map can be played without one. | `Puzzle`, `Puzzle.of` |
| A new game isn't helped, and taking help changes nothing but that. Making a pull or taking one back never changes whether it's helped, and only starting over takes help away. | `Game`, `Game.new`, `Game.accept_help`, `Game.pull`, `Timeline` |
| Start over begins a new game, and leaves just the steps for Undo that the rules say. Undo takes back the latest step and no other, with the help that the rules say, and never brings a journey from one map onto another. | `Timeline`, `Timeline.pull`, `Timeline.start_over`, `Timeline.undo` |
| If a journey has pulls and isn't won, Start over and then Undo leave everything just as it was, along with all that could be undone. | `undo_takes_back_start_over` |
| A game has a score just when everyone is aboard, and only such a score can be recorded. A count of pulls is worth the stars that its rule gives. | `Game.win`, `stars_for` |
| Recording a helped win notes that, and changes no best. Any other win becomes the map's best, unless its best is better already, and one below par doesn't count. Other maps keep theirs. | `Progress.record`, `Progress.real_best` |
| Saving a journey keeps its pulls and its help, in place of whatever any tab had saved for that map. Saving one that's won, or has neither pulls nor help, erases what was there. Other maps keep theirs. | `Unfinished.keep` |
| Unless it gives up, the search behind Hint finds a shortest way to win. It finds none only if there's none within the number of pulls that it was asked to try. | `shortest_journey`, `search` |
| An uncharted map's par is five or six, and can't be beaten. | `survey` |
| A homemade map starts as it was drawn, and its par can't be beaten. | `Outing` |
| A design gets one of Play it's first three refusals just when that's the first check that it fails. It's said to have no way to win only if there's none within 8 pulls, and none passes with a par above 8. | `inspect`, `start_of` |
| The text that's written for a design's address reads back as exactly that design. A name changes for play only if it's blank. | `reads_back`, `Design.named` |
| A design has no station twice. Putting down a tile, or turning an arrow, changes just what the workshop's rule says. | `Design`, `Design.put`, `Design.turn` |
| A number in an address is never taken for a map that isn't there. | `place_in` |
| The page asks for no sound while Sound is off, and animates a move only after the browser has said that reduced motion is off. | the top of app.stet |

The proofs take as given which sides each shape of rail joins, and that memory doesn't run out. Only
a pull is proved to end without a panic. They don't say that a search is quick, or when it gives up,
so a homemade map that can be won may still be refused for having too many ways to try. The table's
last row rests on Stet's experimental model of a page, and leaves out the style sheets' own
animations.

### What's only tested

Every other rule is only tested, including the last three that must always hold.

- **The page's use of the proved rules.** It's only tested that a click pulls the right square, that
  the map, the ticket, the stars and the reason for a refusal are shown rightly, and that Play it
  and Edit a copy use the right design. The tests play the page beside a second, plain version of
  the rules.
- **When a journey is kept or forgotten.** No proof says when the page saves, or for which map and
  par, or what a reload, another map, Show me or a second tab does to a journey.
- **When help is counted.** It's only tested that Hint and Show me mark a journey as helped, that
  the mark comes back with it, that a helped win lights no stars, and how far Hint looks.
- **The twelve maps.** Tests show that each has a journey that wins, that its par can't be beaten,
  and that a copy of it passes Play it's checks with the same start and par.
- **Addresses.** It's only tested which map an address opens, that old links and uncharted numbers
  keep their maps, that a link gets through the address bar, and that a damaged one is refused.
- **The workshop's own rules.** These are its Undo, the visits to the name, the draft that tabs
  share, Edit a copy's question and Copy link.
- **The look and the controls.** These are the keys, the preview, the animation, the sounds, the fit
  on phones and the marks in a high-contrast theme. Nothing checks whether the sounds are pleasant.
- **Speed.** Play it, a homemade address and Hint answer within five seconds in Chromium, on maps
  that use up the search's whole limit. Making an uncharted map isn't proved to end, but all 99,999
  were made once, outside the tests, and the slowest took 0.4 seconds in a native build.

## The code

The program is in site/src.

| Part | Files |
|-|-|
| The rules | grid, tile, landscape, train, railway, puzzle, game, timeline (a game's Undo) |
| The maps | atlas (the twelve), sketch (their notation), surveyor (new ones), solver, outing (every address) |
| Homemade maps | design, drafting (the workshop's Undo), inspector (its checks), link (its address) |
| What's shown and said, as plain functions | scene, motion, words |
| The page's state | navigation (what's showing), play, workshop, stage, progress, unfinished, sound |
| The views | app, commands, and views/, where measures has the board's sizes |

A file such as solver.tests tests the file of the same name. The tests that open the page are in
page_tests/, with a file for each subject, such as undo, saving or keys, and what they share is in
helpers/. test/in_chromium.py tests what a page test can't, such as Back to a page that the browser
has kept. The spec functions and the tests' plain models (`Plain`, `Match` and `Visit`) repeat the
rules on purpose, so keep them apart from the code that they check. For the same reason, the tests
write out their own pars, links and storage keys.

The page uses Stet's look, icons, dialog, tooltips, shortcuts and, in the workshop, extra/undo. A
game's Undo keeps a plain list instead, since a claim can't say what extra/undo's history holds. The
page also leaves out widgets/list_keys, which moves along one list, where the map's arrow keys move
in two directions. The palette needs none, since it's made of the browser's own radio buttons.
