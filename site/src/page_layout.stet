// Picks the page's layout for the window. The page has it as a class, so no style sheet repeats
// these media queries. site/layouts has each layout's rules.
import ./picture/layout { Layout }

pub table PageLayout | class: Literal  | is_phone: Bool | picture: Layout {
  sideways           | "sideways"      | true           | :wide
  upright            | "upright"       | true           | :tall
  one_column         | "one-column"    | false          | :wide
  two_columns        | "two-columns"   | false          | :wide
  beside             | "beside"        | false          | :wide
  three_columns      | "three-columns" | false          | :wide
}

// A window gets the first of these that suits it.
fn suits_window(layout: PageLayout) -> Bool {
  match layout {
    // There's no least height, since in some browsers the keyboard makes the window lower.
    :sideways => Window.matches_media(
      "(pointer: coarse) and (min-width: 530px) and (max-width: 1000px) and (max-height: 450px)"
    )
    :upright => Window.matches_media("(max-width: 900px) and (orientation: portrait)")
    :one_column => Window.matches_media("(max-width: 660px)")
    :two_columns => Window.matches_media("(max-width: 1000px)")
    :beside => Window.matches_media("(min-width: 1100px)") and is_wide_and_low()
    :three_columns => true
  }
}

// The tests' simulated browser can't answer a media query about this, and Chromium is far slower.
fn is_wide_and_low() -> Bool {
  (width, height) = Window.size()
  10 * width >= 19 * height
}

data Fit { layout: PageLayout, is_slim: Bool, has_room_for_tool_names: Bool }

var fit = measure()
pub live current = @fit.layout
pub live is_sideways = @current == :sideways

// This is an upright phone on which a sentence can take two lines.
pub live is_slim = @fit.is_slim

// Without it, the masthead shows just their icons.
pub live has_room_for_tool_names = @fit.has_room_for_tool_names

pub fn fit_window() { @fit = measure() }

fn measure() -> Fit {
  layout = PageLayout.all.first_where(layout => suits_window(layout))
    else panic("the last layout suits every window")
  Fit {
    layout,
    is_slim: layout == :upright and Window.matches_media("(max-width: 520px)"),
    has_room_for_tool_names: not Window.matches_media("(max-width: 1180px)"),
  }
}
