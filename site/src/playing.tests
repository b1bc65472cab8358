import test_tabs { BrowserTab, css }

pub const field = "Type a word that will arrive as a desk wants it"

pub fn launch(tab: BrowserTab, word: Str) {
  tab.type(field, word)
  tab.press("enter")
}

// Sends a word, and skips to the end of its trip.
pub fn play(tab: BrowserTab, word: Str) {
  launch(tab, word)
  tab.click("Skip ahead")
}

pub fn orders(tab: BrowserTab) -> List<Text> { tab.texts(css(".orders .request")) }

pub fn slip(tab: BrowserTab) -> Text { tab.texts(css(".slip li > *")).join(" | ") }

pub fn verdict(tab: BrowserTab) -> Text { tab.texts(css(".slip [role=status]")).join("") }
