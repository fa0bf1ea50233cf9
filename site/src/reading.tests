// Steps and readings that the page's tests share.
import test_tabs { BrowserTab, css }

pub fn now_titles(tab: BrowserTab) -> List<Text> { tab.texts(css(".section-now h3")) }
pub fn next_titles(tab: BrowserTab) -> List<Text> { tab.texts(css(".section-next h3")) }
pub fn done_titles(tab: BrowserTab) -> List<Text> { tab.texts(css(".section-done h3")) }

pub fn start_watch(tab: BrowserTab, storm: Str, zone: Str = "UTC") {
  tab.click("Watches")
  tab.click("Start or load a watch…")
  tab.type("The station's time zone", zone)
  tab.type("Storm", storm)
  tab.click("Start")
}
