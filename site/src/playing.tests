import test_tabs { BrowserTab, css, open_blank_tab }

pub const field = "Type a word that will arrive as a desk wants it"

// Sound needs a real browser, which makes a test ten times as slow.
pub fn open_muted(address: Str) -> BrowserTab {
  tab = open_blank_tab()
  tab.store(:local, "meddling-tubes-muted", "true")
  tab.visit(address)
  tab
}

pub fn launch(tab: BrowserTab, word: Str) {
  tab.type(field, word)
  tab.press("enter")
}

// Sends a word, and skips to the end of its trip.
pub fn play(tab: BrowserTab, word: Str) {
  launch(tab, word)
  tab.click("Skip ahead")
}

pub fn orders(tab: BrowserTab) -> List<Text> { tab.texts(css(".orders .request")) }

pub fn slip(tab: BrowserTab) -> Text { tab.texts(css(".slip li > *")).join(" | ") }

pub fn verdict(tab: BrowserTab) -> Text { tab.texts(css(".slip [role=status]")).join("") }
