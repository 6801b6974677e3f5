import widgets/toasts
import ./studio
import ./views/bowl { Bowl }
import ./views/chart { Chart }
import ./views/kiln { TestFiring }
import ./views/mixer { Mixer }
import ./views/rack { Rack }

view Page() {
  <div class="studio dark">
    <header class="masthead"><h1>"Three Buckets of Glaze"</h1></header>
    <main>
      <div class="table-side"><Bowl/></div>
      <div class="bench"><Chart/><Mixer/></div>
      <div class="kiln-side">
        if studio.stage == :testing { <TestFiring/> }
        <Rack/>
      </div>
    </main>
    <toasts.ToastList/>
  </div>
}
