import test_tabs { BrowserTab, css, role }

pub const field = "Type a word that will arrive as a desk wants it"

pub fn play(tab: BrowserTab, word: Str) {
  tab.type(field, word)
  tab.press("enter")
}

pub fn orders(tab: BrowserTab) -> List<Text> { tab.texts(css(".orders .request")) }

pub fn slip(tab: BrowserTab) -> Text { tab.texts(css(".slip li > *")).join(" | ") }

pub fn verdict(tab: BrowserTab) -> Text { tab.texts(css(".slip [role=status]")).join("") }
