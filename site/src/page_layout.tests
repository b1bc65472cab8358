import test_tabs { css, wait }
import ./playing { open_sized }

test "a window has one layout, which changes at just these sizes" with test_tabs {
  tab = open_sized(1280, 720, is_touched: false, address: "/")
  for (width, height, expected) in [
    (520, 900, "phone slim upright"), (521, 900, "phone upright"), (900, 900, "phone upright"),
    (901, 1000, "two-columns"), (660, 659, "one-column"), (661, 400, "two-columns"),
    (1000, 400, "two-columns"), (1001, 400, "three-columns"), (1099, 400, "three-columns"),
    (1100, 400, "beside"), (1330, 700, "beside"), (1329, 700, "three-columns"),
  ] {
    tab.resize(width, height)
    wait(100ms)
    classes = tab.attribute(css(".office"), "class") else ""
    expect classes.words().list().filter(name => name is not "office" | "light").sorted().join(" ")
      == expected
  }
}
