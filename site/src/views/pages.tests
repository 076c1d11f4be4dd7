// Steps and questions that the page tests share.
import json
import test_tabs { BrowserTab, css, open_tab }
import ../rules/library { Demo, Library }
import ../rules/logs { with_line_breaks }

fn total_seconds(tab: BrowserTab) -> F64 {
  tab.attribute(css("#ruler"), "aria-valuemax")?.to_float() else panic("the ruler has a length")
}

pub fn clock(tab: BrowserTab) -> Text { tab.texts(css(".clock b"))[0] }

// Moves the pointer along the row of layouts.
pub fn point_at_second(tab: BrowserTab, second: F64) {
  width = tab.bounding_box(css("#tracks")).width
  tab.point_at(css("#tracks"), second / total_seconds(tab) * width, 60.0)
}

// The seconds at which an element begins and ends, as measured on the timeline.
pub fn seconds_of(tab: BrowserTab, selector: Str) -> (Int, Int) {
  (tracks, box) = (tab.bounding_box(css("#tracks")), tab.bounding_box(css(selector)))
  edges = [box.x, box.x + box.width].map(x => {
    ((x - tracks.x) / tracks.width * total_seconds(tab)).round().to_int()
      else panic("it's a number")
  })

  (edges[0], edges[1])
}

pub fn scrub_to(tab: BrowserTab, second: F64) {
  point_at_second(tab, second)
  tab.pointer_down()
  tab.pointer_up()
}

// The range, the name and the tiles of the layout at the playhead.
pub fn current(tab: BrowserTab) -> Text? {
  tab.attribute(css(".clip[aria-current=true]"), "aria-label")
}

// Replaces the log, without the many rebuilds that typing it a key at a time would cause.
pub fn paste_log(tab: BrowserTab, text: Str) {
  tab.type("Log", "")
  tab.paste("Log", text)
}

// Opens a demo that was saved with these trims, in seconds. A slash separates the lines of its log.
pub fn open_saved(lines: Str, trimmed: [(Int, Int)] = []) -> BrowserTab {
  spans = trimmed.map(((from, to)) => "\{\"from\":{from * 1000},\"to\":{to * 1000}}")
  trims = if spans.is_empty() { "" } else { `,"trims":{"list":[` + spans.join(",") + `]}` }
  demo = `{"id":1,"title":"Tide","log":` + json.encode(with_line_breaks(lines)) + trims + `}`
  tab = open_tab("/")
  tab.store(:unsent, "demos", `{"next_id":2,"demos":[` + demo + `]}`)
  tab.reload()
  tab
}

// The first demo, as it's saved now.
pub fn saved_demo(tab: BrowserTab) -> Demo {
  json.decode<Library>(tab.stored(:unsent, "demos") else panic("something was saved")).demos[0]
}

// The JSON that's downloaded, without its spaces.
pub fn exported(tab: BrowserTab) -> Text {
  for button in ["Export", "Download", "Close"] { tab.click(button) }

  (tab.downloads().last() else panic("there's a download")).text().words().list().join("")
}

pub fn layouts(tab: BrowserTab) -> List<Text> { labels_in(tab, "ol[aria-label=Layouts]") }

pub fn trims(tab: BrowserTab) -> List<Text> {
  labels_in(tab, ".trims").map(label => label.replace("Trimmed ", ""))
}

// The label of each of a parent's children.
pub fn labels_in(tab: BrowserTab, parent: Str) -> List<Text> {
  List.filled_by(tab.count(css("{parent} > *")), index => {
    tab.attribute(css("{parent} > :nth-child({index + 1})"), "aria-label") else ""
  })
}
