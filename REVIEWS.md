# Reviews

## 2027-01-09, at ec9a545

I played the built site in Chromium, by mouse, emulated touch and keys. There are two bugs, and
neither loses a game or gives a wrong score.

### Bugs

**1. After a browser is killed, the page opens at an earlier game than the one last played.**

- **Input:** with nothing saved, open the page, press Fill around it, and fire. Wait 10 seconds,
  press Another bowl, fill and fire again. Kill the browser (SIGKILL) within 30 seconds. Start it
  again, and open the page with no `?bowl=` or `?set=`.
- **Right answer:** bowl 2. README.md says that with no address "the page opens at the bowl or set
  that was last played". The only limit that it gives for a kill is an earlier mix.
- **What it did:** it opened `?bowl=1` and said nothing, and a reload stayed there. Bowl 2's firing
  was safe, and Your pots listed it. That happened with kills 1, 10 and 30 seconds after the firing,
  and also when the last game was bowl 7 or set 3. It opened bowl 2 after a kill at 70 seconds, and
  after a normal quit.

**2. On a phone that's held sideways, the kiln opens with the pots off the top of the screen.**

- **Input:** on a touch screen of 844 by 390 px, take set 1 with its four firings made. Press Glaze
  and fire the pots, then Fire them, wait, and press Open the kiln. Don't scroll after Fire them.
- **Right answer:** the three pots and the score are on the screen. README.md says "On a phone, your
  pots and their score stay in view when the kiln finishes opening". They take 361 px, so they fit.
- **What it did:** when the kiln had cooled, the page scrolled 228 px by itself. At the end the first
  pot was wholly off the top and the second half off, while the rack and the links below showed.
  At 915 by 412 the first pot was off too. At 667 by 375, two of a set's pots and half of the third
  were off, as were four fifths of bowl 1's single pot. There the pots and the score can't all fit.
  Six upright sizes, from 320 by 568 to 412 by 915, were right.

### For the owner to decide

README.md names the first four, and I saw each of them.

- **A tab can stop saving for good, with no notice showing.** Let one save fail on full storage,
  free the room, and make a move on another bowl in a second tab. Dismiss the first tab's notice,
  and fire twice there. Nothing more is said, and a reload loses both firings.
- **Two tabs that save at the same instant lose a move, even in different bowls.** With the presses
  timed to the millisecond, that happened in 11 of 20 tries. One player would hardly manage it.
- **A save that's cut short costs every game of its kind.** With its last five characters gone, a
  finished bowl started afresh. The page warns and keeps the text, but has no way to bring it back.
- **After a kill, the mix can be an earlier one, with no warning,** until a reload. After the fourth
  firing the mix is the pot's recipe, though the question before the pot does name it.
- **A tap on a loaded tile counts as playing that bowl,** though it only sets the mix. Fill bowl 1,
  then bowl 2, and then tap a tile on bowl 1's chart: with no address, the page now opens at bowl 1.
  README.md says that setting the mix doesn't change that, and the mixer's buttons don't.
- **A fill can still lead to a repeat, if the heat is chosen after it,** which is the order in How to
  play. Fill and fire at 1240 °C, choose 1300 °C, fill, choose 1240 °C and fire. 34·33·33 is spent
  again, with no warning.

### Tried, and found right

- **Undo:** 600 random presses in two tabs, on a bowl and a set, against a plain model. Undo and a
  firing in the middle of a drag, and a drag that's let go off the chart.
- **The proved rules, on the page:** on eight bowls, from 1 to 9999, tiles 3 points from her blend
  were twins, those 10 away were cousins or sisters, and a pot scored as its tile did. Four sets were
  won from 3 points away.
- **The pot's question:** a held Enter, a double click and a double tap don't answer it.
- **Leaving and coming back:** another bowl during a firing, Back to a page that missed another tab's
  moves, another tab's pot during a drag, full storage in one tab, and 16 odd addresses.
- **Layout:** the mixer's gaps at every second width from 300 to 1298 px, and taps on the chart's
  corners and edges.
- **Size:** Your pots opens in under a second with 200 bowls and 60 sets, or with 1,000 bowls. With
  all 999 sets it takes 10 seconds.

## 2027-01-09, at 698b2bb

This second look went where the first didn't: scrolling by touch, the ending, and a browser that
misbehaves. I played the built site in Chromium, with phones emulated. There are three more bugs,
and none loses a game or gives a wrong score. The code hasn't changed, so the two above still stand.

### Bugs

**1. On a phone, scrolling the page from a slider changes the mix, and so the pot's recipe.**

- **Input:** on a touch screen of 390 by 844 px, take bowl 1. Fill and fire four times at 1240 °C,
  and press Use this recipe, which sets 63·18·19. Scroll up to the mixer. Put a finger on A's slider,
  a fifth of the way along and well away from its knob, and swipe straight up by 200 px.
- **Right answer:** the page scrolls, and the pot is still 63·18·19. The player only scrolled, and
  the sliders lie right between the chart and the kiln, across half the screen's width. The same
  swipe from the letter A, or from beside the triangle, leaves the mix alone.
- **What it did:** the page scrolled 185 px, and the pot became 17·18·65. That was saved, so a reload
  kept it, and Undo doesn't cover the mix. All three sliders do it, and it happened between firings,
  in a set, and at 360 by 640 and 412 by 915 too. The question before the pot does name the new
  recipe. After a swipe from B's slider I said yes to it, and the pot scored 0%, where the tile that
  I'd chosen had 64%.

**2. When the browser's graphics restart, the bowl, the tiles and the chart go blank.**

- **Input:** in Chromium with its canvas accelerated, fill and fire on bowl 1. Then restart the
  graphics process, as a driver's reset would. I used SwiftShader, and the DevTools command
  `Browser.crashGpuProcess`.
- **Right answer:** the pictures come back, since the game is to compare the tiles with the bowl.
  The rest of the page came back by itself.
- **What it did:** eight seconds later the bowl, the rack's six tiles, the tile in hand, the chart
  and the key's signs were all blank, and nothing was said. Choosing a heat brought back the chart
  alone. A reload brought back everything, and the game was safe.

**3. A click on the chart can pick up the tile that's underneath.**

- **Input:** on bowl 1, fill and fire at 1240 °C. Choose 1300 °C, and fill and fire again. Choose
  1180 °C, and pick up the first firing's 34·33·33 from the rack. The chart draws that pale, chalky
  tile on top, with a ring. Click the middle of it.
- **Right answer:** the chalky tile of 1240 °C stays in hand. README.md says that "a click picks up
  the one on top".
- **What it did:** it picked up the crystalline tile of 1300 °C, which had been wholly covered. The
  panel does name the tile that it took.

### For the owner to decide

- **A finger can read the hidden map only by holding still.** A tap's reading goes as soon as the
  finger lifts, and a drag's goes after about 15 px, even sideways, where nothing scrolls. README.md
  says that the map can be explored "with the pointer", and a mouse can do that.
- **In a high-contrast theme, nothing marks which of a set's bowls is chosen,** apart from the
  sentences that name it. With forced colors on white, the key's signs and the blend under the
  rack's chosen tile are nearly invisible too.
- **A game that's played on in a tab of the first release is dropped with no notice,** once the new
  page has made any move. README.md names this. I imitated it by writing a finished bowl to the old
  save, and the new page offered that bowl afresh.

### Tried, and found right

- **Whole games:** 5,000 random presses by mouse and touch, with Back, Forward, reloads and Your
  pots among them, which finished 35 bowls and sets. After each, the load, heat, mix and rack matched
  the save, no firing was lost, and no other game had changed. A tile's notes agreed with its
  percentage, a set got its lowest score, and her recipe never showed early.
- **Damaged saves:** nine kinds, such as a bad game among good ones, a bowl listed twice and an
  unknown field, in both the present save and the first release's. Each was kept after the next
  move, and the page warned whenever it left a game out.
- **The browser:** storage blocked altogether, the painter's worker failing to load, a tab frozen in
  the middle of a firing while another fires, Back to a page that has to load again, a 24 px default
  font, and the site served from a folder, with its copied link.
- **The ending:** a set's pots and score stay in view on two upright phones, a tablet either way
  up, and two short desktop windows.
- **Size:** a bowl that's opened from a shelf of 300 is painted in about a quarter of a second.
