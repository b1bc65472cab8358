import test_tabs { BrowserTab, css, open_tab }

fn look_up(pattern: Str) -> BrowserTab {
  tab = open_tab("/")
  tab.click("Dictionary")
  tab.type("Look up a word, with ? for any letter", pattern)
  tab
}

test "a gap stands for any one letter" with test_tabs {
  tab = look_up(each("?rain", " _ R A I N"))
  expect tab.texts(css("dialog li")) == ["BRAIN", "DRAIN", "GRAIN", "TRAIN"]
  expect tab.is_visible("4 words fit.")
}

test "the dictionary says when nothing fits, and when it shows only some" with test_tabs {
  expect look_up(each("zzz", "é?", "???????")).is_visible("No word fits.")
  expect look_up("tube").is_visible("One word fits.")
  tab = look_up("???")
  expect tab.is_visible("649 words fit, and these are the first 120.")
  expect tab.count(css("dialog li")) == 120
}

test "before anything is typed, the dictionary says how many words it has" with test_tabs {
  tab = open_tab("/")
  tab.click("Dictionary")
  expect tab.is_visible("It has 15,912 words, of up to 6 letters. Looking is free.")
}
