import test_tabs { BrowserTab, css }
import ../rules/logs { ana_then_ben }
import ../views/pages { exported, layouts, open_saved, paste_log, scrub_to, trims }

with test_tabs

fn click_at(tab: BrowserTab, second: F64, button: Str) {
  scrub_to(tab, second)
  tab.click(button)
}

fn trim(tab: BrowserTab, from: F64, to: F64) {
  for second in [from, to] {
    scrub_to(tab, second)
    if not tab.is_disabled("Split") { tab.click("Split") }
  }

  click_at(tab, (from + to) / 2.0, "Trim layout")
}

fn type_time(tab: BrowserTab, field: Str, time: Str) {
  tab.type(field, time)
  tab.press("enter")
}

test "the opening and the ending can be trimmed, and that survives a reload" {
  tab = open_saved(ana_then_ben)
  click_at(tab, 20.0, "Trim before")
  click_at(tab, 80.0, "Trim after")
  tab.reload()
  expect trims(tab) == ["0:00–0:20", "1:20–1:30"] and tab.count(css(".clip.pinned")) == 0
  expect exported(tab)
    .contains(`"length_ms":60000,"kept":[{"from_ms":0,"to_ms":60000,"source_ms":20000}]`)
}

test "the keys trim and restore too" {
  tab = open_saved(ana_then_ben)
  for key in ["right", "i", ".", "t", "t", "end", "left", "o"] { tab.press(key) }

  expect trims(tab) == ["0:00–0:01", "0:20–0:50", "1:29–1:30"]
  scrub_to(tab, 30.0)
  tab.press("r")
  expect trims(tab) == ["0:00–0:01", "1:29–1:30"]
}

test "trims that touch become one, Undo parts them, and the last of the video can't be trimmed" {
  tab = open_saved(ana_then_ben)
  trim(tab, 10.0, 20.0)
  trim(tab, 20.0, 30.0)
  expect trims(tab) == ["0:10–0:30"]
  tab.click("Undo")
  expect trims(tab) == ["0:10–0:20"]
  scrub_to(tab, 15.0)
  type_time(tab, "To", "0:10")
  expect tab.is_visible("That trim would be empty.")
  click_at(tab, 20.0, "Trim before")
  tab.click("Trim after")
  expect trims(tab) == ["0:00–0:20"] and tab.is_visible("That trim would leave no video.")
}

test "there's nothing to trim before the start, or after an end that's between two tenths" {
  tab = open_saved("0:00-0:30.05 Ana joins")
  (key, button) = each(("home", "Trim before"), ("end", "Trim after"))
  tab.press(key)
  tab.click(button)
  expect tab.is_visible("That trim would be empty.") and tab.is_disabled("Undo")
}

// Opens log A with a saved pin of these people, and no trims.
fn open_pinned(from: F64, to: F64, people: [Text]) -> BrowserTab {
  tab = open_saved(ana_then_ben)
  sources = people.map(person => `{"kind":"face","person":"` + person + `"}`).join(",")
  span = `{"from":` + (from * 1000.0).to_fixed(0) + `,"to":` + (to * 1000.0).to_fixed(0) + `}`
  pin = `{"span":` + span + `,"layout":{"style":"even","sources":[` + sources + `]}}`
  saved = tab.stored(:unsent, "demos") else panic("it was just saved")
  overrides = `"overrides":{"pins":{"list":[` + pin + `]}},`
  tab.store(:unsent, "demos", saved.replace(`"title"`, overrides + `"title"`))
  tab.reload()
  tab
}

fn pinned(tab: BrowserTab) -> List<Text> {
  all = layouts(tab)
  List
    .filled_by(all.size, index => index)
    .filter(index => tab.count(css(".clip.pinned:nth-child({index + 1})")) == 1)
    .map(index => all[index])
}

// Trims a range without splitting anything.
fn trim_by_typing(tab: BrowserTab, from: F64, to: Str) {
  click_at(tab, from, "Trim after")
  type_time(tab, "To", to)
}

test "a pin is whole again when its trim is restored, but for a piece that was unpinned" {
  tab = open_pinned(30.0, 60.0, ["Ben", "Ana"])
  before = exported(tab)
  trim_by_typing(tab, 40.0, "0:50")
  expect pinned(tab) == ["0:30–0:40 Side by side: Ben, Ana", "0:50–1:00 Side by side: Ben, Ana"]
  tab.click("Restore")
  expect pinned(tab) == ["0:30–1:00 Side by side: Ben, Ana"] and exported(tab) == before
  trim_by_typing(tab, 40.0, "0:50")
  click_at(tab, 35.0, "Unpin")
  click_at(tab, 45.0, "Restore")
  expect pinned(tab) == ["0:40–1:00 Side by side: Ben, Ana"]
}

test "pinning a piece of a layout leaves a pin that's under the trim in it" {
  tab = open_pinned(35.0, 40.0, ["Ben"])
  trim_by_typing(tab, 30.0, "0:45")
  click_at(tab, 25.0, "Pin")
  click_at(tab, 42.0, "Restore")
  expect pinned(tab) == ["0:20–0:30 Spotlight: Ana, Ben", "0:35–0:40 Single face: Ben"]
}

test "choosing the shape that a piece of a pin already has changes nothing" {
  tab = open_pinned(30.0, 60.0, ["Ben", "Ana"])
  click_at(tab, 40.0, "Trim after")
  scrub_to(tab, 35.0)
  tab.click(css(".shapes button", text: "Side by side"))
  click_at(tab, 45.0, "Restore")
  expect pinned(tab) == ["0:30–1:00 Side by side: Ben, Ana"]
}

test "only a pin's kept time is flagged, and Clear all clears under a trim but leaves it" {
  tab = open_pinned(30.0, 60.0, ["Ben", "Ana"])
  paste_log(tab, tab.value("Log") + "\n0:55 Ben leaves")
  expect tab.count(css(".clip .has-gap")) == 1
  click_at(tab, 55.0, "Trim after")
  expect tab.count(css(".clip .has-gap")) == 0
  click_at(tab, 10.0, "Clear all of this demo’s pins and splits")
  expect trims(tab) == ["0:55–1:30"]
  click_at(tab, 70.0, "Restore")
  expect pinned(tab) == []
}
