// Helpers for the page tests.
import test_tabs { BrowserTab, css, open_tab }

pub fn open_sample() -> BrowserTab { open_tab("/") }

// The texts of whatever matches, with every space as a plain one.
pub fn read(tab: BrowserTab, selector: Str) -> List<Text> {
  tab.texts(css(selector)).map(it => it.replace("\u{a0}", " "))
}
