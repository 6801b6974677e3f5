# Three Buckets of Glaze

This is a puzzle game that you play in a browser. A potter has left behind three unlabeled buckets
of glaze and one extraordinary bowl. You have four firings of six test tiles to find the blend and
the heat that made it. Then you glaze one pot, and see how like her bowl it is.

## Start it

The page is written in Stet, and needs Node 22.15 or later. Run this in the project's folder, and
then open http://127.0.0.1:8080.

    stet run --watch

## Play it

1. **Load six tiles.** Click the triangle to load a tile, and drag it to move it. The nearer it is
   to a corner, the more of that bucket it has. The sliders, the arrow keys and Enter work too, and
   **Fill around it** loads your mix with a ring of tiles around it. Click a tile in the kiln to
   remove it.
2. **Choose one of five heats, and fire.** The tiles come out chalky, glossy, runny or crystalline.
   Pick one up to see how its color, depth and melt compare with the bowl's.
3. **After the fourth firing, glaze your pot and open the kiln.** You get its likeness to the bowl,
   her recipe, and the hidden map of every blend at every heat.

There are 9,999 bowls, each with its own glaze, and an address such as `?bowl=7` gives a friend the
same one. **Your pots** lists the games that you've started. **Try a set** opens the harder game,
where the same 24 tiles have to find three bowls. There are 999 sets, at addresses such as `?set=7`.

### An example

This gives away bowl 1, which is where the page opens when nothing is saved. A blend is written as
its percentages of buckets A, B and C.

1. Press **Fill around it**, and **Fire at 1240 °C**. The tile in hand is 63·18·19, a glossy
   turquoise cousin at 64%. Its color matches, but it's underfired.
2. Press **Use this recipe**, choose **1300°**, and fill and fire again. The tile in hand is
   63·18·19, which is now a crystalline turquoise twin at 93%.
3. Use that recipe, and fill and fire. The tile in hand is 57·17·26, at 95%.
4. Use that recipe, and fill and fire. The tile in hand is 61·15·24, at 97%.
5. Use that recipe, and press **Glaze and fire the pot** and then **Fire it**. When the kiln has
   cooled, press **Open the kiln**. The score is "97% like the bowl".

## The rules

A rule that's **proved** holds for every input, and one that's **tested** has only been tried on
examples. What's said of a bowl holds for each of a set's three.

The proofs are mostly about the game itself. Whatever the page draws or says, which move a control
makes, and whether the browser keeps it are only tested. So is the code that makes each move on the
open game's newest save, keeps Undo's steps, and gives each game its own bowl's clues.

### Blends and scores

These rules are proved.

- Every blend is three whole percentages that total one hundred.
- Identical blends at the same heat give the same finish, on any tile and on the pot. A game's tiles
  are just the recipes that were fired, in order.
- A likeness is 100% just when two finishes are the same, and getting closer in every feature never
  lowers it. From 60% a piece is a cousin, from 75% a sister, and from 90% a twin. The wrong surface
  makes it a cousin at best, and a chalky piece is a stranger.
- A twin has the bowl's surface, and is within a quarter of a band of its color, 6 of 100 steps of
  its depth, and 20° of its melt.

These rules are tested.

- A piece is only as like the bowl as its worst feature.
- One recipe is always painted the same way.

### Her bowls

These rules are proved.

- A target is wide enough to hit. At her heat, every blend that's within 3 points of hers on each
  bucket makes a twin, and a pot of it is scored as one.
- A target has related finishes around it. At her heat, every blend within 10 points of hers comes
  out melted, in the bowl's color band or the next, and within 24 steps of its depth. So does her
  own blend, one heat up or down. The chart's edge cuts off none of those blends.

These rules are tested.

- The search for a fair target succeeds for every bowl and set.
- A number always means the same bowl or set, which a fingerprint of each one pins.
- No set has the glaze of a bowl or of another set.
- Of the first 500 bowls, a simulated player who follows the gauges makes a twin of at least four in
  five, and a blind guess of under one in fifty. Given her heat and a ring of tiles for each bowl,
  that player wins under one in four of the first 200 sets.

Whether related finishes *look* related was judged by eye.

### Firings and the pot

These rules are proved.

- A game has at most four firings, each of exactly six different blends. Moving or removing a tile
  changes that tile and no other.
- A firing is spent only on the tiles and the heat that were asked for. If another tab has changed
  them, nothing is fired.
- **Fill around it** never loads a blend that's been fired at the chosen heat.
- The pot can be committed only after the fourth firing, and only once. The page always asks first,
  and commits only what got a yes.
- Each bowl or set is played once. No move takes back a firing, a pot or the opening of the kiln, or
  touches another game, and the page saves a game only by making a move.

These rules are tested.

- A fill makes up the six with the nearest blends that haven't been fired. A repeat can still be
  loaded by hand.
- Each click, tap or key on a tile in the kiln removes just that tile, and so does a double one.
- A firing asks for the tiles that were showing, and the question about the pot names its recipe.
  Leaving a game calls off both, so that neither lands in the next.
- The chart draws the chosen heat's tiles on top, and the rest smaller. Of one blend's smaller
  tiles, the one in hand is on top, or else the latest.

It's proved that a press picks up the last of its blend's tiles in the order of drawing. Which blend
it lands on, and that the chart follows that order, are tested.

### The answer and the hidden map

These rules are proved.

- Her recipe, the hidden map and the pot's finish stay out of the clues until the kiln is opened.
  Until then the clues depend only on the bowl's finish and pattern, and the tiles that have been
  fired. Only potter.stet may look up an answer.
- On the hidden map, her blend is starred at all five heats. Your pot is ringed only at its own
  heat, and is among the twins there just when it was scored as one.
- Moving a pointer over the map saves nothing, and drags no mix.

These rules are tested.

- Only its button opens the kiln, and the score and her recipe wait until the door is down.
- No text or spoken label gives away the answer or the pot's finish early. If you've tested the
  pot's recipe, the page does say how it will come out. The bowl's pattern of crystals and streaks
  comes from her recipe, so that a perfect pot matches it, but no text gives that away.
- The map opens at her heat. The chosen heat's tiles are dots, under the twins' outline.
- A mouse, the arrow keys, or a finger that taps or drags in the triangle reads a blend. A finger's
  reading stays marked, at any heat, until you use the keys or point elsewhere, which may be a tap
  beside the triangle. A swipe from outside the triangle scrolls, and keeps the reading.
- Lifting a pointer from the map, its keys and its heats save nothing.

### Sets

These rules are proved.

- A set is a glossy, a runny and a crystalline bowl, from one glaze at one heat. Any two are
  strangers, in different color bands, with blends more than 20 points apart on some bucket.
- The three pots are committed together, at one heat, or not at all. Each is scored only against its
  own bowl, and the set gets the lowest score.
- Every set can be won, by three blends that are each within 3 points of hers, at her heat.
- Choosing a bowl saves nothing, so it changes no game.

These rules are tested.

- A set opens at its glossy bowl, and the pointer or the arrow keys choose another. The gauges, the
  rack's dots, the advice, and the map's twins and pot are the chosen bowl's. The tile in hand gives
  its percentage for all three, and the map stars all her blends.
- Choosing a bowl brings up its own mix and calls off a drag. A tile that you picked up stays in
  hand.
- After the fourth firing, the three mixes are your three pots, and may repeat a blend. There's one
  question for all three.
- One heat away from hers, her blends score 85%, or 74% where the surface has changed.
- **Copy result** colors each tile by its best kinship to any of the three.

### Undo

A step is anything that changes the load or the heat, such as adding, moving or removing a tile, a
whole fill, or the heat that **Use this recipe** sets. There's no redo.

These rules are proved.

- **Undo** takes back a step whole, so the loaded tiles, their order and the heat are exactly as
  they were. The next press takes back the step before. A press that changed nothing isn't a step.
- Undo stops at a firing, and the steps that led up to it are forgotten.
- Undo never takes back what another tab did. If the game isn't as this tab left it, Undo changes
  nothing. Later steps can be undone, but no earlier ones.

These rules are tested.

- Undo is disabled while the kiln is hot, and when there's nothing to take back. It leaves the mix,
  the chosen bowl and the tile in hand alone.
- What Undo does is saved like any move, and a game that's been started stays in Your pots.
- The steps belong to one tab. They're forgotten when it reloads or leaves for another game, or when
  another tab changes this game. Moves in other games don't matter.

### The mix

It's proved that setting or remembering a mix makes no move, and writes nothing where the games are
saved, whatever another tab has done.

These rules are tested.

- The sliders and the arrow keys do no more than set the mix. That doesn't start a game, or change
  where the page opens.
- Each bowl remembers the mix that was last set for it, by any control. A drag counts once it's let
  go, and one that the browser interrupts is called off.
- A tab takes up the remembered mixes on arriving or reloading, and then keeps its own.
- A bowl whose mix is missing or can't be read starts at 34·33·33, and its game is still played.

### Addresses and saves

These rules are tested.

- With no address, or a bad one, the page opens at the bowl or set that was last played. An address
  that names both is read as the bowl's, so it's a bad one if there's no such bowl.
- **Another bowl**, **Next bowl** and **Next set** open the next game of their kind that's
  unfinished, and the last number is followed by the first. **Try a set** opens the first unfinished
  set, and inside a set, **Another bowl** opens the first unfinished bowl.
- The browser saves the games for all its tabs, and keeps them even if it's killed. The single
  bowls have one save and the sets another, and playing a set leaves the bowls' save as it was.
- A save from the first release is read too, and the first move copies it to where games are kept
  now.
- Each game is checked as it's read. One that breaks the rules starts afresh, and the others are
  still read. The page says so, and keeps a copy of the damaged save when it next writes over it.
- While a tab has a move or a mix that isn't saved, in any game, a bar across the top says so. It
  can't be dismissed, and goes when everything is saved, or on a reload. It has a row of its own, so
  the page scrolls under it and dialogs open below it.
- Once there's room, the next move in any bowl saves all the single bowls, and the next in any set
  saves all the sets. Either saves the mixes too, except one that another tab has set since. No tab
  catches up by writing over another's game.

### Phones

These rules are tested, on phones that Chromium emulates.

- Scrolling never changes a mix or a game. A finger sets a slider by a tap or a sideways drag, and a
  swipe up or down from one only scrolls.
- On a phone that's held either way, down to 320 px on its short side, your pots are in view while
  the kiln opens, and their score is too once it's open. The kiln is smaller on a short screen.
- The mixer's three controls stand at least 12 px apart, and have a row each on a phone or below a
  narrow chart.

A finger that stops the page from coasting isn't a tap, on a slider or on the chart. A test's page
never coasts, so that was tried by hand, as were a slow double click and a real kill of the browser.

## Limits

- Stet's pages are experimental, and the proofs about the page assume that its runtime behaves as
  its model says. The page has been tried only in Chromium.
- The answer is hidden from a player, but not from someone who reads the page's code or edits a
  save. A bowl can be played again in another browser, or if its save is lost.
- Your pots shows a score as soon as the kiln is opened, without waiting for the door.
- Changing the heat after a fill can make a tile a repeat, and there's no warning.
- A reload during a test firing calls it off.
- A tap on a loaded tile counts as playing that bowl, for where the page opens.
- After a browser is killed, the page with no address may open at an earlier game. It may also open
  with an earlier mix, and a reload brings back the latest mix.
- If two tabs save at the same instant, the browser may lose one move, even a firing or a pot, and
  even if they're in different games. Neither tab can tell, so there's no warning.
- A tab whose save has failed may stay unable to save once another tab saves. Its warning then
  stays, and a reload brings it back to what was saved.
- A frozen tab finds another's moves only at its next move or Undo. If they've left the game exactly
  as it was, it keeps its steps.
- If a save is cut short, or otherwise isn't JSON, every game in it starts afresh. The page has no
  way to bring back the copy that it keeps.
- Once the first release's save has been copied, moves in a tab of that release are dropped with no
  notice. A move in a tab from before sets doesn't count as playing later than a set.
- If the browser's graphics restart, the pictures are blank until a reload.
- In forced colors, nothing marks a set's chosen bowl. On white, the key's signs and the blend under
  the rack's chosen tile are hard to see.
- Your pots is slow with hundreds of sets.
- On a sideways phone the hidden map is taller than the screen, and a failed save's notice may cover
  the score.

## Where things are

| In site/src | What it has |
|-|-|
| rules/ | The game itself, with no vars or views: blends, the glaze, her bowls, moves, Undo's steps, the clues, and the two saves in book.stet |
| paint/ | Glaze textures, tiles and bowls, the kiln's brickwork, and filling a canvas |
| chart/ | Drawing the triangle and the hidden map, and what a press on the chart lands on |
| desk.stet | The saved games, the one that's open, and this tab's steps |
| potter.stet | The answers, and what the views may show of them. It alone holds the verdict back |
| choice.stet | The chosen bowl |
| cup.stet and mixes.stet | This tab's mixes and their drag, and saving them |
| shelves.stet | The fired tiles, and the one in hand |
| studio.stet | The moves that get the kiln ready |
| kiln.stet | Firing and opening the kiln, and how long those take |
| input/ | The pointer and the keys, on the chart in hand.stet and on the map in probe.stet. touch.stet tells a tap from a scroll |
| views/ | The markup, with each view's styles beside it. app.stet puts the views together |
| helpers.tests | What the page tests share. The example above is in playthroughs.tests |

These commands check and build it. The tests need Chromium, and take about ten minutes.

    stet prove      # proves the claims
    stet test       # runs the tests
    stet release    # writes the site to site/dist

A change to rules/glaze.stet, or to the searches in rules/puzzle.stet and rules/puzzle_set.stet, may
change what a number means, and so what saved games and shared links show. If rules/numbering.tests
fails, it has.

The page uses Stet's look, icons, dialogs, tabs, toasts and extra/undo. It leaves out these parts:

- extra/data_table, since the rack is shelves of pictures in firing order, with nothing to sort.
- extra/zoomable, since a drag on the chart moves a tile, and the whole triangle has to stay in
  view.
- widgets/tabs for a set's bowls, which are radio buttons, since choosing one changes parts all over
  the page and not one panel.
- widgets/shortcuts, since the only keys belong to the chart while it has the focus.
- widgets/tooltips, since a tile's notes have to be reachable by touch, and stay beside the bowl.
