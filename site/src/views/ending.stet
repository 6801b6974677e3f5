// The bench once the pot is in the kiln. When that's open, the hidden map can be seen too.
import widgets/tabs
import ../desk
import ../studio
import ./hidden_map { HiddenMap }
import ./opening { Opening }

table Sight | label: Str {
  kiln      | "Your pot"
  map       | "The hidden map"
}

pub view Ending() {
  var sight = Sight.kiln

  if studio.judged_pot is some(pot) {
    <tabs.Panel id="ending">
      match @sight {
        :kiln => <Opening/>
        :map => <HiddenMap pot={pot}/>
      }
    </tabs.Panel>
    <footer>
      <tabs.Tabs
        id="ending"
        aria-label="What to look at"
        items={Sight.all}
        selected={@sight}
        on.select={@sight = value}
      >
        view label(it) { {it.label} }
      </tabs.Tabs>
      <a class="button primary" href={desk.address_of(desk.book.next_bowl(desk.number))}>
        "Next bowl"
      </a>
    </footer>
  } else {
    <Opening/>
  }
}
