// Shared steps for the page's tests.
import test_tabs { BrowserTab, css, open_blank_tab }

// Painting is slow without a GPU, so these tests get by on few frames.
pub fn open_season(number: Int) -> BrowserTab {
  tab = open_blank_tab()
  tab.resize(1280, 800)
  tab.visit("/?season={number}")
  tab.set_frame_rate(4)
  tab
}

pub fn clock(tab: BrowserTab) -> Text { tab.texts(css(".now strong")).join("") }
