// Reads back what the page shows.
import test_tabs { BrowserTab, css }

// The lines with no picture, on one card, and safe.
pub fn totals(tab: BrowserTab) -> Text { tab.texts(css(".totals dd")).join(" ") }

pub fn reshoot_titles(tab: BrowserTab) -> List<Text> { tab.texts(css(".reshoot h3")) }
