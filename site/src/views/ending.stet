// The bench once the pot is in the kiln. When that's open, the hidden map can be seen too.
import browser
import widgets/tabs
import widgets/toasts
import ../choice
import ../desk
import ../kiln
import ../potter
import ./hidden_map { HiddenMap }
import ./opening { Opening }

type Sight = kiln | map

pub view Ending() {
  var sight = Sight.kiln

  // The verdict and her recipe appear above the kiln, and may push it off the screen.
  task keep_kiln_in_view {
    await until kiln.is_opening
    await until not kiln.is_opening
    Window.scroll_into_view("opening")
  }

  if choice.bowl.verdict is some(verdict) {
    <tabs.Panel id="ending">
      match @sight {
        :kiln => <Opening/>
        :map => <HiddenMap bowls={potter.puzzles} index={choice.index} pot={verdict.pot}/>
      }
    </tabs.Panel>
    <footer>
      <tabs.Tabs
        id="ending"
        aria-label="What to look at"
        items={Sight.all}
        selected={@sight}
        on.select={@sight = value}
      >
        view label(it) {
          if it == :kiln { {desk.current.pots_title()} } else { "The hidden map" }
        }
      </tabs.Tabs>
      <div class="row">
        <button on.click={copy_report()}>"Copy result"</button>
        <a class="button primary" href={desk.address_of(desk.next_alike())}>
          "Next {desk.current.noun()}"
        </a>
      </div>
    </footer>
  } else {
    <Opening/>
  }
}

action copy_report() {
  skip if running

  text = potter.write_report() else return
  if await Clipboard.write("{text}\n{window.location.href}") {
    toasts.show("Copied, with a link to this {desk.current.noun()}.", kind: :success)
  } else {
    toasts.show("This browser wouldn’t copy it.", kind: :error)
  }
}
