import test_tabs { BrowserTab, css }
import ../playing { Device, field, launch, open_muted, open_on, play, slip }

test "the form sends the shortest, the longest and unusual words, in any letters" with test_tabs {
  (typed, sent) = each(("I", "I"), ("dRaWeR", "DRAWER"), ("  ADZE\t", "ADZE"))
  tab = open_muted("/")
  play(tab, typed)
  expect slip(tab).starts_with("you sent | {sent} | ")

  // A limit on the field would cut a word short before the counter had read it.
  expect tab.attribute(css("#word"), "maxlength") is none
}

test "a phone that's on its side puts its keyboard away when a word is sent" with test_tabs {
  tab = open_on(:phone_on_its_side, "/")
  launch(tab, "rats")
  expect not tab.is_focused(field)
}

test "in a narrow window, the next word can be typed straight away" with test_tabs {
  tab = open_on(:narrow_window, "/")
  launch(tab, "rats")
  expect tab.is_focused(field)
}

// On a touch screen, a field with the focus brings up a keyboard over the tubes.
test "the field has the focus by itself just where there's no touch keyboard" with test_tabs {
  device = each(Device.all)
  tab = open_on(device, "/")
  expect tab.is_focused(field) != device.is_touched

  for (width, height) in [(device.height, device.width), (device.width, device.height)] {
    tab.resize(width, height)
    expect tab.is_focused(field) != device.is_touched
    tab.click("Up a floor")
    expect tab.is_focused(field) != device.is_touched
    launch(tab, "rats")
    expect tab.is_focused(field) != device.is_touched
  }
}

test "on a phone, the label gives its place to a verdict or a complaint that needs it"
    with test_tabs {
  // These are before a word is sent, after a refusal, after one in mid-flight, and with a verdict.
  (device, expected) = each(
    (Device.phone, [false, false, true, true]),
    (Device.tablet, [false, false, true, false]),
    (Device.phone_on_its_side, [false, true, true, true]),
    (Device.laptop, [false, false, false, false]),
  )
  tab = open_on(device, "/")
  expect is_label_hidden(tab) == expected[0]
  launch(tab, "zzz")
  expect is_label_hidden(tab) == expected[1]
  launch(tab, "pots")
  expect not is_label_hidden(tab)
  launch(tab, "zzz")
  expect is_label_hidden(tab) == expected[2]
  play(tab, "pots")
  expect is_label_hidden(tab) == expected[3] and tab.name_of(css("#word")) == field
}

fn is_label_hidden(tab: BrowserTab) -> Bool { tab.bounding_box(css(".sender label")).width <= 1.0 }
