// What a player can see without scrolling. Every test of that asks it here.
import test_tabs { BoundingBox, BrowserTab, css }
import ./playing { open_sized }

// A desk's wall has the clerk's name in it.
pub const whole_maze = ".inlet, .machine, .wall"

// These are what may lie over the rest of the page. Each may lie over those before it, too.
pub table Panel | selector: Str {
  notice        | ".finished"
  sender        | ".sender"
  notepad       | ".notepad"
}

pub type Screen { pub readonly tab: BrowserTab, pub readonly window: BoundingBox }

pub fn open_screen(width: Int, height: Int, is_touched: Bool, address: Str) -> Screen {
  tab = open_sized(width, height, is_touched, address)
  tab.set_frame_rate(5)
  Screen { tab, window: window_box(width, height) }
}

pub fn Screen.resize(edit self, width: Int, height: Int) {
  @tab.resize(width, height)
  @window = window_box(width, height)
}

fn window_box(width: Int, height: Int) -> BoundingBox {
  BoundingBox { x: 0.0, y: 0.0, width: F64(width), height: F64(height) }
}

// For each match, this tells whether it's wholly in the window, with no panel over any of it. For a
// part of a panel, say which it's `on`, and it has to be inside that too.
pub fn Screen.in_view(self, selector: Str, text: Str? = none, on: Panel? = none) -> List<Bool> {
  frame = if on is some(panel) { @tab.bounding_box(css(panel.selector)) } else { @window }
  above = Panel.all.filter(panel => on is not some(own) or Int(panel) > Int(own))
  covers = @boxes_of(above)
  @tab.bounding_boxes(css(selector, text: text)).map(
    part => is_within(part, @window)
      and is_within(part, frame)
      and not covers.any(cover => cover.overlaps(part))
  )
}

fn Screen.boxes_of(self, panels: [Panel]) -> List<BoundingBox> {
  if panels.is_empty() { return [] }
  target = css(panels.map(panel => panel.selector).join(", "))
  if @tab.count(target) == 0 { [] } else { @tab.bounding_boxes(target) }
}

// The test fails if nothing matches, so this is never true for want of anything to see.
pub fn Screen.shows(self, selector: Str, text: Str? = none, on: Panel? = none) -> Bool {
  not @in_view(selector, text: text, on: on).has(false)
}

pub fn Screen.scroll(self, distance: F64) { @tab.scroll_by(css("html"), 0.0, distance) }

pub fn Screen.scrolls_sideways(self) -> Bool { @tab.overflows_horizontally(css("html")) }

// A station's width, in pixels, stands for the size of all the signs.
pub fn Screen.sign_width(self) -> F64 { @tab.bounding_boxes(css(".casing"))[0].width }

pub fn is_within(inner: BoundingBox, outer: BoundingBox) -> Bool {
  outer.x <= inner.x <= outer.x + outer.width - inner.width
    and outer.y <= inner.y <= outer.y + outer.height - inner.height
}
