// Ways for the page's tests to read it back.
import test_tabs { BrowserTab, css }

pub fn now_titles(tab: BrowserTab) -> List<Text> { tab.texts(css(".section-now h3")) }
pub fn next_titles(tab: BrowserTab) -> List<Text> { tab.texts(css(".section-next h3")) }
pub fn done_titles(tab: BrowserTab) -> List<Text> { tab.texts(css(".section-done h3")) }
