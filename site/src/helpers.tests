// Steps that the page tests share.
import test_tabs { BrowserTab, css, open_tab, wait }

pub fn open_studio(address: Str = "/") -> BrowserTab {
  tab = open_tab(address)
  wait(1s)
  tab
}

pub fn mix_shown(tab: BrowserTab) -> Text { tab.texts(css(".mixer .share")).join(" ") }

pub fn load_shown(tab: BrowserTab) -> List<Text> { tab.texts(css(".load .shares")) }

pub fn rack_shown(tab: BrowserTab) -> List<Text> { tab.texts(css(".rack .shares")) }

pub fn fire_ring(tab: BrowserTab, heat: Str) {
  tab.click("Fill around it")
  tab.click(heat)
  tab.click("Fire at {heat}")
  wait(2s)
}
