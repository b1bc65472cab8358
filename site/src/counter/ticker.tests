import test_tabs { BrowserTab, css }
import ../playing { launch, open_on, play }

with test_tabs

fn ticker(tab: BrowserTab) -> List<Text> { tab.texts(css(".goals b, .outcome")) }

test "the ticker has the wanted words, then nothing during a flight, and then its verdict" {
  tab = open_on(:phone, "/?floor=1")
  expect ticker(tab) == ["RAIN", "STAR"]
  launch(tab, "train")
  expect ticker(tab).is_empty()
  tab.click("Skip ahead")
  expect ticker(tab) == ["Delivered! Miss Pym got RAIN."]
  tab.reload()
  expect ticker(tab) == ["RAIN", "STAR"] and tab.texts(css(".goals .delivered")) == ["RAIN"]
}

test "a laptop has no ticker, since its desks and slip are in view" {
  tab = open_on(:laptop, "/?floor=1")
  expect ticker(tab).is_empty()
  play(tab, "train")
  expect ticker(tab).is_empty()
}
