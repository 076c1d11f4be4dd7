// Steps and questions that the page tests share.
import test_tabs { BrowserTab, css }

const example_seconds = 180.0

pub fn clock(tab: BrowserTab) -> Text { tab.texts(css(".clock b"))[0] }

// Moves the pointer along the row of layouts, on the example's timeline.
pub fn point_at_second(tab: BrowserTab, second: F64) {
  width = tab.bounding_box(css("#tracks")).width
  tab.point_at(css("#tracks"), second / example_seconds * width, 60.0)
}

// The seconds at which an element begins and ends, as measured on the example's timeline.
pub fn seconds_of(tab: BrowserTab, selector: Str) -> (Int, Int) {
  (tracks, box) = (tab.bounding_box(css("#tracks")), tab.bounding_box(css(selector)))
  edges = [box.x, box.x + box.width].map(x => {
    ((x - tracks.x) / tracks.width * example_seconds).round().to_int() else panic("it's a number")
  })

  (edges[0], edges[1])
}

pub fn scrub_to(tab: BrowserTab, second: F64) {
  point_at_second(tab, second)
  tab.pointer_down()
  tab.pointer_up()
}

// The range, the name and the tiles of the layout at the playhead.
pub fn current(tab: BrowserTab) -> Text? {
  tab.attribute(css(".clip[aria-current=true]"), "aria-label")
}

// Replaces the log, without the many rebuilds that typing it a key at a time would cause.
pub fn paste_log(tab: BrowserTab, text: Str) {
  tab.type("Log", "")
  tab.paste("Log", text)
}
