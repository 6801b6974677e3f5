import site
import widgets/dialog
import widgets/toasts
import ./desk
import ./studio
import ./views/advice { Advice }
import ./views/bowl { Bowl }
import ./views/chart { Chart }
import ./views/ending { Ending }
import ./views/inspector { Inspector, Story }
import ./views/kiln { TestFiring }
import ./views/masthead { Masthead }
import ./views/mixer { Mixer }
import ./views/pot { PotChoice, PotReport }
import ./views/rack { Rack }

// The built site works in any folder.
const config = site.Config { base: "./" }

// There's no taking back the pot, so it's never fired without asking.
claim before studio.fire_pot(_) { dialog.confirm returned true }

view Page() {
  <div class="studio dark">
    <Masthead/>
    <main key={desk.number}>
      <div class="table-side">
        <Bowl/>
        if studio.tile_in_hand is some(tile) { <Inspector tile={tile}/> } else { <Story/> }
      </div>
      <div class="bench" tabindex="-1">
        <Advice/>
        if studio.progress.pot is none { <Chart/><Mixer/> } else { <Ending/> }
      </div>
      <div class="kiln-side">
        if studio.progress.pot is some(chosen) {
          <PotReport chosen={chosen}/>
        } else if studio.stage == :choosing {
          <PotChoice/>
        } else {
          <TestFiring/>
        }
        <Rack/>
      </div>
    </main>
    <toasts.ToastList/>
    <dialog.ConfirmDialog/>
  </div>
}
