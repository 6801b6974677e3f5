import site
import widgets/dialog
import widgets/toasts
import ./desk
import ./input/hand
import ./input/touch
import ./mixes
import ./shelves
import ./views/advice { Advice }
import ./views/bowl { Bowl, Bowls }
import ./views/chart { Chart }
import ./views/ending { Ending }
import ./views/inspector { Inspector, Story }
import ./views/masthead { Masthead }
import ./views/mixer { Mixer }
import ./views/pot { PotChoice, PotReport, SetReport }
import ./views/rack { Rack }
import ./views/test_firing { TestFiring }
import ./views/unsaved { Unsaved }

// The built site works in any folder.
const config = site.Config { base: "./" }

// There's no taking back the pot, so it's never fired without a yes to that very recipe.
claim before desk.play(move) {
  if move is :commit_pot(chosen) {
    dialog.confirm returned true and pot.is_sure_of(chosen) returned true
  }
}

// Nor are a set's three.
claim before desk.play(move) {
  if move is :commit_set(chosen) {
    dialog.confirm returned true and pot.is_sure_of_set(chosen) returned true
  }
}

// No game is saved but by a move, and the rules prove that no move takes anything back.
claim never uses Storage.set except [desk.play, mixes.remember]

view Page() {
  <div class="studio dark">
    <Unsaved/>
    <Masthead/>
    <touch.Table key={desk.current} on.caught_scroll={hand.cancel()}>
      <div class="table-side">
        if desk.is_set { <Bowls/> } else { <Bowl/> }
        if shelves.tile_in_hand is some(tile) { <Inspector tile={tile}/> } else { <Story/> }
      </div>
      <div class="bench" tabindex="-1">
        <Advice/>
        if desk.progress.pot is none { <Chart/><Mixer/> } else { <Ending/> }
      </div>
      <div class="kiln-side">
        if desk.progress.pot is some(chosen) {
          if desk.is_set { <SetReport/> } else { <PotReport chosen={chosen}/> }
        } else if desk.stage == :choosing {
          <PotChoice/>
        } else {
          <TestFiring/>
        }
        <Rack/>
      </div>
    </touch.Table>
    <toasts.ToastList/>
    <dialog.ConfirmDialog/>
  </div>
}
