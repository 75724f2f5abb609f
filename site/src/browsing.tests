import test_tabs { BrowserTab, css, open_tab }

// A low frame rate keeps the tests that wait for the pond quick.
pub fn open_pond() -> BrowserTab {
  tab = open_tab("/")
  tab.set_frame_rate(5)
  tab
}

pub fn residents(tab: BrowserTab) -> List<Text> { tab.texts(css(".roster b")) }

pub fn status_of(tab: BrowserTab, name: Str) -> Text {
  tab.texts(css(".roster [aria-label='{name}'] .word")).join("")
}

pub fn pick(tab: BrowserTab, name: Str) { tab.click(css(".roster [aria-label='{name}']")) }
