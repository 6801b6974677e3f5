# Three Buckets of Glaze

A potter has left behind three unlabeled buckets and one extraordinary bowl. You have four firings
of six test tiles to find the blend and the heat that made it, and then one pot.

1. Click the triangle to load six tiles, and drag them to move them. The sliders, the arrow keys and
   Enter work too. Click a tile in the kiln to remove it. A double click or a double tap removes
   only that one. **Fill around it** loads your mix and a ring of tiles around it. It leaves out any
   blend that's been fired at the chosen heat, and makes up the six with the nearest that haven't.
   A repeat can still be loaded by hand.
2. Choose one of five heats, and fire. Tiles come out chalky, glossy, runny or crystalline. Pick one
   up to see its percentage, and how its color, depth and melt compare with the bowl's. The chart
   draws the chosen heat's tiles on top and the rest smaller. Of one blend's smaller tiles, the one
   in hand is on top, or else the latest. A click or a tap picks up the blend's top tile.
3. After the fourth firing, glaze your pot and open the kiln. You get its likeness to the bowl, and
   can explore the whole hidden map at every heat, with the pointer or the arrow keys. It opens at
   her heat. Her blend is starred at all five, and your pot is ringed only at its own. That heat's
   tiles are dots, under the twins' outline.

On the hidden map, a tap or a drag in the triangle reads the blend under the finger. The last
reading stays marked, at any heat, until you use the arrow keys or point elsewhere, which may be a
tap beside the triangle. A swipe from outside the triangle scrolls, and keeps the reading.

A piece is only as like the bowl as its worst feature. From 60% it's a cousin, from 75% a sister and
from 90% a twin. With the wrong surface it's a cousin at best, and a chalky one is a stranger.

There are 9,999 bowls, each with its own glaze. The address, such as `?bowl=7`, gives a friend the
same one. Games are saved in the browser, and each bowl is played once, since its ending shows the
answer.

Each bowl remembers the mix that was last set for it, and a drag counts once it's let go. Two open
tabs each have their own mix, and a reload or a return to the bowl gets the one that was set last.
Setting the mix doesn't start a bowl's game, or change which bowl the page opens at.

Scrolling never changes a mix or a game. A finger sets a slider by a tap or a sideways drag, and a
swipe up or down from one only scrolls. A drag that the browser interrupts is called off. A finger
that stops the page from coasting isn't a tap, on a slider or on the chart.

On a phone that's held either way, down to 320 px on its short side, your pots are in view while the
kiln opens, and they and their score are when it's open. The kiln is smaller on a short screen. The
mixer's three controls stand apart at every width, and have a row each on a phone or below a narrow
chart.

The page is written in Stet, whose pages are experimental. It has been tried only in Chromium.

    stet run --watch    # serves it at http://127.0.0.1:8080
    stet prove          # proves the claims
    stet test           # runs the tests, which need Node 22.15 or later, and Chromium
    stet release        # writes the site to site/dist

## Sets

A set is the harder game, where the same 24 tiles have to find three bowls: a glossy, a runny and a
crystalline one, which the potter fired together at one heat. There are 999, at addresses such as
`?set=7`, and each has a glaze that no bowl or other set has.

1. Choose a bowl, with the pointer or the arrow keys. On arriving it's the glossy one. The gauges,
   the rack's dots and the advice speak of the chosen bowl, and the tile in hand gives its
   percentage for all three. A tile that you picked up stays in hand when you choose another bowl.
2. Each bowl has its own mix, which choosing it brings up, and there's one heat for all. A tab takes
   up the three remembered mixes when it arrives at the set, and then keeps its own. Choosing a bowl
   calls off a drag, and changes no game.
3. After the fourth firing the three mixes are your three pots, and may repeat a blend. They're
   committed together, after one question. Each is scored against its own bowl, and the set gets the
   lowest of the three. The hidden map stars all her blends, and has the chosen bowl's twins and
   pot.

**Try a set** opens the first unfinished set, and **Next set** the first unfinished one after the
set that has just ended. Inside a set, **Another bowl** opens the first unfinished single bowl.
**Copy result** colors each tile by its best kinship to any of the three.

With no address, or a bad one, the page opens at the bowl or set that was last played. An address
that names both is read as the bowl's, so it's a bad one if there's no such bowl.

## Undo

**Undo**, in the test firing's panel, takes back your last step in a bowl or a set, and then the one
before that. The loaded tiles, their order and the heat come back exactly as they were. There's no
redo. It's disabled while the kiln is hot, and when there's nothing that it can take back.

- A step is anything that changes the load or the heat: adding, moving or removing a tile, a whole
  fill, choosing a heat, or the heat that **Use this recipe** sets. A press that changed nothing
  isn't one. Nor is setting the mix, choosing a bowl or picking up a tile, which Undo leaves alone.
- **A firing can't be undone,** since its tiles have been seen and there are only four. Undo stops
  there, so the steps that led up to it are forgotten too.
- What Undo does is saved like any move, and a game that's been started stays in Your pots.
- The steps belong to one tab. They're forgotten when it reloads or leaves for another game, or when
  another tab changes this game. Another tab's moves in other games don't matter.

## Limits of saving

For as long as a tab has a move or a mix that isn't saved, in any game, a bar across the top of the
window says so. It can't be dismissed, and goes when everything in the tab is saved, or on a reload.
It has a row of its own, so the page scrolls under it and dialogs open below it. Once there's room,
the next move in any bowl saves all the single bowls, and the next in any set saves all the sets.
Either saves the mixes too, except one that another tab has set since.

- If two tabs save at the same instant, the browser may lose one move. Neither tab can tell, so
  there's no warning.
- A tab whose save has failed may stay unable to save once another tab saves, since it never writes
  over that tab's games to catch up. Its warning then stays, and a reload brings it back to what was
  saved.
- A frozen tab doesn't hear of another's moves, and finds them at its next move or Undo. If they've
  left the game exactly as it was, it keeps its steps.
- After a browser is killed, the page may open with an earlier mix. A reload brings back the latest.
- Sets are saved apart from single bowls, so a tab that's been open since before sets can't harm
  them. But a move in such a tab doesn't count as playing later than a set.

## The rules that it keeps

### Proved

What's said here of a bowl holds for each of a set's three. These are proofs about the game's rules.
Showing them on the page and saving them are mostly only tested, as the next section says.

- **Every blend is three whole percentages that total one hundred.** No other blend can be made.
- **Identical blends at the same heat give the same finish,** on a tile of any firing and on the
  pot. A game's tiles are just the recipes that were fired, in order, each with that finish.
- **A target is wide enough to hit.** At the potter's heat, every blend that's within 3 points of
  hers on each bucket makes a twin, and a pot of it is scored as one. A twin has the bowl's surface,
  and is within a quarter of a band of its color, 6 of 100 steps of its depth, and 20° of its melt.
- **A target has visibly related finishes around it.** At her heat, every blend within 10 points of
  hers comes out melted, in the bowl's color band or the next, and within 24 steps of its depth. So
  does her own blend, one heat up or down. The chart's edge cuts off none of those blends.
- **A game has at most four firings, each of exactly six different blends.** The pot can be
  committed only after the fourth, and only once. Moving or removing a tile changes that tile and no
  other.
- **A firing is spent only on the tiles and the heat that were asked for.** If another tab has
  changed them, nothing is fired.
- **Fill around it never loads a blend that's been fired at the chosen heat.** Changing the heat
  afterward can still make a tile a repeat. That it makes up the six with the nearest blends is only
  tested.
- **Each bowl or set is played once.** No move takes back a firing, a pot or the opening of the
  kiln, or touches another game, and the page has no way to save a game but by making a move.
- **Undo takes back a step whole.** The loaded tiles, their order and the heat are then exactly as
  they were, and the next press takes back the step before. A press that changed nothing isn't a
  step. Undo takes back no firing, and changes no other game.
- **Undo never takes back what another tab did.** If the game isn't as this tab left it, Undo
  changes nothing. Steps that you take after that can be undone, but no earlier ones.
- **A set is a glossy, a runny and a crystalline bowl, from one glaze at one heat.** Any two are
  strangers, in different color bands, with blends more than 20 points apart on some bucket.
- **A set's three pots are committed together, at one heat, once, or not at all.** Each is scored
  only against its own bowl, and the set gets the lowest score.
- **Every set can be won.** At her heat, any three blends that are each within 3 points of hers on
  every bucket make three twins.
- **Choosing a bowl saves nothing,** so it changes no game.
- **Setting or remembering the mix never changes a load, a heat, a firing or a pot.** It makes no
  move, and writes nothing where the games are saved, whatever another tab has done. That the
  sliders and the arrow keys do no more than set it is only tested.
- **The page asks before it commits the pot, or a set's three,** from any control, and commits only
  what got a yes.
- **The potter's recipe, the hidden map and the pot's finish stay unseen until the player opens the
  kiln.** Until then the clues depend on nothing but the bowl's finish, its pattern (see below) and
  the tiles that have been fired. If you've tested the pot's recipe, the page does say how it will
  come out. Only one file, potter.stet, may look up an answer.
- **A likeness is 100% just when the two finishes are the same,** and getting closer in every
  feature never lowers it. The wrong surface makes a cousin at best, and a chalky piece is a
  stranger.
- **Of one blend's tiles on the chart, you pick up the one on top.** No tile of that blend comes
  after it in the order that the chart draws them. Which blend a press lands on, and that the chart
  follows that order, are only tested.
- **Moving a pointer over the hidden map saves nothing, and drags no mix.** That lifting it, the
  keys and the map's heats save nothing is only tested.
- **The hidden map agrees with your score.** Your pot is ringed only at its own heat, and is among
  the twins there just when it was scored as a twin.

### Where the proofs stop

- Targets are proposed at random and then checked, and the proofs say that no unfair one gets
  through. That the search finds one is only tested, for all 9,999 bowls and 999 sets.
- The code that joins the rules to the page, in desk, studio and potter, is mostly only tested. It
  makes each move on the open game's newest save, keeps Undo's steps and passes them back unchanged,
  and gives each game its own bowl's clues. It's also only tested that leaving a game calls off its
  firing, and the question about its pot, so that neither lands in the next game.
- No proof says that the browser keeps a move. As "Limits of saving" says, one can be lost, even a
  firing or a pot, and even to another tab's move in a different game.
- No claim covers what a view draws, or which move a control makes. So it's only tested that the
  question names the recipes, that a set's pots are its three mixes, that a firing asks for the
  tiles that were showing, and that nothing but its button opens the kiln.
- Where the bowl's crystals and streaks fall comes from her recipe, so that a perfect pot matches
  it. The views get that number for the painter, and a test checks that they don't say her blend.
- The answer is hidden from a player, and not from someone who reads the page's code or edits a
  save. A bowl can also be played again in another browser, or if its save is cleared or couldn't be
  written or read.
- The claims about the page assume that Stet's experimental runtime behaves as its model says.

### Checked when a save is read

A saved game that breaks the rules above isn't played, and its bowl or set starts afresh. The page
says so, and keeps a copy of the damaged save when it next writes over it. That the other games are
still read is only tested. There's one save for all the single bowls and one for all the sets, so if
one is cut short, or otherwise isn't JSON, every game in it starts afresh.

A bowl whose mix is missing, can't be read or isn't a blend starts at 34·33·33, and its game is
still played.

### Only tested

- **A bowl's number always means the same bowl.** Fingerprints pin the recipe, the finish and 21
  other pieces of each of the 9,999, with their scores, and the whole map of the first eight. A save
  from the first release is read too, and the first move copies it to where games are kept now.
  After that, moves that are made in the first release aren't seen.
- **A set's number always means the same set,** by the same fingerprints of each of its bowls. No
  set has the glaze of a bowl or of another set. One heat away, her blends score 85%, or 74% where
  the surface has changed. Those are tried for all 999.
- That playing a set leaves the single bowls' save as it was, and that the page opens at what was
  last played.
- Everything that's drawn or shown: the tiles, the bowls, the chart, the gauges, the hidden map and
  the scores. That includes one recipe being painted the same way twice. Whether related finishes
  *look* related was judged by eye.
- That no text, and no label that a screen reader speaks, gives away the answer or the pot's finish
  early, on the page or in Your pots.
- That each press on a loaded tile, single or double, removes just that tile. Clicks on other
  places, clicks a second apart and keys all count. A slow double click was tried by hand.
- That Undo is disabled while the kiln is hot, and leaves the mix, the chosen bowl and the tile in
  hand alone. That its steps are forgotten on leaving, and as soon as another tab's change is heard.
- That the pots and the score stay in view on a phone that's held either way, and that 12 px
  separate the mixer's controls at 15 widths.
- That every control's mix is remembered and brought back, in one tab or two. If the browser won't
  save a mix, the page says so, and remembers it until it's reloaded.
- That a tab shows either what's saved or its warning, with two tabs and storage that comes and
  goes. That the warning stays in view, and that no tab catches up over another's game.
- That a finger reads the hidden map, and that its reading stays.
- That a swipe from any control changes nothing that's shown or saved. A test's page never coasts,
  so stopping one with a finger was tried by hand.
- The mouse, touch and the keyboard, saving, reloading, two tabs at once, and fitting a phone.
- Games outlast a browser that's killed. A test imitates that, and a real kill was tried by hand.
- The difficulty. Of the first 500 bowls, a simulated player who follows the gauges makes a twin of
  at least four in five, and a blind guess of under one in fifty. Given her heat, and a
  ring for each bowl, that player wins under one in four of the first 200 sets.

## Where things are

| In site/src | |
|-|-|
| rules/ | Blends, the glaze's chemistry, the choice of a target or a set, the games, Undo's steps and the clues. It has no vars or views. |
| paint/ | Glaze textures, tiles and bowls, worked out a pixel at a time, and the kiln's brickwork |
| chart/ | Drawing the triangle and the hidden map, what the map marks, and what a gesture means |
| desk, mixes, potter, studio and hand | The page's state: the saved games and this tab's steps, the saved mixes, the answer, the game on the table, and the pointer |
| views/ | The markup, with each view's styles beside it |

Any change to rules/glaze.stet or to the searches in rules/puzzle.stet and rules/puzzle_set.stet may
change what a number means, and so what saved games and shared links show. If rules/numbering.tests
fails, it has.

The page uses Stet's look, icons, dialogs, tabs, toasts and extra/undo. It leaves out these parts:

- extra/data_table, since the rack is shelves of pictures in firing order, with nothing to sort.
- extra/zoomable, since a drag on the chart moves a tile, and the whole triangle has to stay in
  view.
- widgets/tabs for a set's bowls, which are radio buttons, since choosing one changes parts all over
  the page and not one panel.
- widgets/shortcuts, since the only keys belong to the chart while it has the focus.
- widgets/tooltips, since a tile's notes have to be reachable by touch, and stay beside the bowl.
