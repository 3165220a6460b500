// What the page tests share.
import test_tabs { BrowserTab, css, open_tab }

// The page draws on every frame, so tests run it at a low frame rate.
pub fn open_console() -> BrowserTab {
  tab = open_tab("/")
  tab.set_frame_rate(4)
  tab
}

pub fn text_of(tab: BrowserTab, selector: Str) -> Text { tab.texts(css(selector)).join(" | ") }
