import widgets/toasts
import ./studio
import ./views/advice { Advice }
import ./views/bowl { Bowl }
import ./views/chart { Chart }
import ./views/inspector { Inspector, Story }
import ./views/kiln { TestFiring }
import ./views/mixer { Mixer }
import ./views/rack { Rack }

view Page() {
  <div class="studio dark">
    <header class="masthead"><h1>"Three Buckets of Glaze"</h1></header>
    <main>
      <div class="table-side">
        <Bowl/>
        if studio.tile_in_hand is some(tile) { <Inspector tile={tile}/> } else { <Story/> }
      </div>
      <div class="bench"><Advice/><Chart/><Mixer/></div>
      <div class="kiln-side">
        if studio.stage == :testing { <TestFiring/> }
        <Rack/>
      </div>
    </main>
    <toasts.ToastList/>
  </div>
}
