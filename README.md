# Three Buckets of Glaze

A potter has left behind three unlabeled buckets and one extraordinary bowl. You have four firings
of six test tiles to find the blend and the heat that made it, and then one pot.

1. Click the triangle to load six tiles, and drag them to move them. The sliders, the arrow keys and
   Enter work too, and **Fill around it** loads a ring of tiles around your mix.
2. Choose one of five heats, and fire. Tiles come out chalky, glossy, runny or crystalline. Pick one
   up to see how its color, depth and melt compare with the bowl's.
3. After the fourth firing, glaze your pot and open the kiln. You get its likeness to the bowl, and
   can explore the whole hidden map at every heat.

A piece is only as like the bowl as its worst feature. From 60% it's a cousin, from 75% a sister and
from 90% a twin. With the wrong surface it's a cousin at best, and a chalky one is a stranger.

There are 9,999 bowls, each with its own glaze. The address, such as `?bowl=7`, gives a friend the
same one. Games are saved in the browser, and each bowl is played once, since its ending shows the
answer.

The page is written in Stet, whose pages are experimental. It has been tried only in Chromium.

    stet run --watch    # serves it at http://127.0.0.1:8080
    stet prove          # proves the claims
    stet test           # runs the tests, which need Node 22.15 or later, and Chromium
    stet release        # writes the site to site/dist

## The rules that it keeps

These are proved:

- **Every blend is three whole percentages that total one hundred.** No other blend can be made.
- **Identical blends at the same heat give the same finish,** on a tile of any firing and on the pot.
- **A target is wide enough to hit.** At the potter's heat, every blend that's within 3 points of
  hers on each bucket makes a twin. A twin has the bowl's surface, and is within a quarter of a band
  of its color, 6 of 100 steps of its depth, and 20° of its melt.
- **A target has visibly related finishes around it.** Every blend within 10 points, and her own
  blend one heat up or down, comes out melted, in the bowl's color band or the next, and within 24
  steps of its depth. The chart's edge cuts off none of those blends.
- **A game has at most four firings, each of exactly six tiles.** The pot can be committed only after
  the fourth, and only once. The page asks before it does so.
- **A likeness is 100% just when the two finishes are the same.**

Targets are proposed at random and then checked, and the proofs say that no unfair one gets through.
That the search finds one is only tested, for all 9,999 bowls.

These are only tested:

- Everything that's drawn or shown: the tiles, the bowls, the chart, the gauges, the hidden map and
  the scores. That includes one recipe being painted the same way twice. Whether related finishes
  *look* related was judged by eye.
- The mouse, touch and the keyboard, saving, reloading, two tabs at once, and fitting a phone.
- The difficulty. Of the first 500 bowls, a simulated player who follows the gauges makes a twin of
  at least four in five, and a blind guess of under one in fifty.

## Where things are

| In site/src | |
|-|-|
| rules/ | Blends, the glaze's chemistry, the choice of a target and the game. It has no vars or views. |
| paint/ | Glaze textures, tiles and bowls, worked out a pixel at a time, and the kiln's brickwork |
| chart/ | Drawing the triangle and the hidden map, and what a gesture on it means |
| desk, studio and hand | The page's state: what's saved, the game on the table, and the pointer |
| views/ | The markup, with each view's styles beside it |

Any change to rules/glaze.stet or to the search in rules/puzzle.stet may change what a bowl's number
means, and so what saved games and shared links show.

The page uses Stet's look, icons, dialogs, tabs and toasts. It leaves out these parts:

- extra/data_table, since the rack is shelves of pictures in firing order, with nothing to sort.
- extra/zoomable, since a drag on the chart moves a tile, and the whole triangle has to stay in view.
- widgets/shortcuts, since the only keys belong to the chart while it has the focus.
- widgets/tooltips, since a tile's notes have to be reachable by touch, and stay beside the bowl.
