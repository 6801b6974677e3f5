// Every move that the page shows is saved, or the page is showing that it isn't.
import test_tabs { BrowserTab, css, wait }
import ./helpers { fire_ring, load_shown, open_phone, open_studio, rack_shown, scrolled }

with test_tabs

const warning = css(".unsaved")
const notice_button = css("[role=alert] button")

fn warns_of_moves(tab: BrowserTab) -> Bool {
  tab.texts(warning) == ["Some moves aren’t saved. Reloading or closing this tab will lose them."]
}

fn fire(tab: BrowserTab) {
  tab.click("Fire at 1240 °C")
  wait(2s)
}

test "a tab that can't save says so after its notice is dismissed, and spares the other's game" {
  set_time_limit(120s)
  noun = each("bowl", "set")
  tab = open_studio(address: "/?{noun}=1")
  tab.set_storage_full(true)
  tab.click("Fill around it")
  tab.set_storage_full(false)
  other = open_studio(address: "/?{noun}=2")
  other.click("Fill around it")
  tab.click(notice_button)
  expect warns_of_moves(tab)
  fire(tab)
  expect warns_of_moves(tab)
  fire_ring(tab, "1240 °C")
  expect warns_of_moves(tab) and rack_shown(tab).size == 12
  expect not other.is_visible(warning)

  other.reload()
  expect load_shown(other).size == 6
  tab.reload()
  expect not tab.is_visible(warning) and rack_shown(tab).is_empty()
}

test "the warning is in view however far the page is scrolled, and goes once all is saved" {
  set_time_limit(120s)
  tab = open_phone(390, 844, [])
  tab.set_storage_full(true)
  tab.click("Fill around it")
  tab.click(notice_button)
  fire(tab)
  for down in [-3000.0, 300.0, 3000.0] {
    tab.scroll_by(css(".studio"), 0.0, down)
    expect warns_of_moves(tab) and (scrolled(tab) > 0.0) == (down > 0.0)
    expect tab.bounding_box(warning).y == 0.0
  }

  tab.set_storage_full(false)
  fire_ring(tab, "1240 °C")
  expect not tab.is_visible(warning)
  tab.reload()
  expect rack_shown(tab).size == 12
}
