import test_tabs { css, open_tab }
import ../rules/demos { ben_stops_at }
import ./pages { clock, current, paste_log, scrub_to }

with test_tabs

test "each slider changes its own setting, and the track follows" {
  tab = open_tab("/")
  expect tab.value("Minimum time") == "6000"
  tab.type("Ignore speech under", "1000")
  tab.type("Minimum time", "4500")
  tab.type("Glide", "300")
  expect tab.texts(css("[aria-label=Pace] b")) == ["4.5 s", "1 s", "0.3 s"]
  expect tab.is_visible("0 interjections ignored")
  scrub_to(tab, 15.0)
  tab.click("Next layout")
  expect current(tab) == "0:21–0:25.5 Side by side: Ana, Chloe" and clock(tab) == "0:21.3"
}

test "each slider can go to both of its ends" {
  tab = open_tab("/")
  for (key, shown) in [("end", "30 s, 10 s, 2 s"), ("home", "1 s, 0 s, 0 s")] {
    for slider in ["Minimum time", "Ignore speech under", "Glide"] { tab.press_in(slider, key) }

    expect tab.texts(css("[aria-label=Pace] b")).join(", ") == shown
  }
}

test "the limit decides at once whether speech ends someone else's, in the list and the export too" {
  tab = open_tab("/")
  paste_log(tab, ben_stops_at("0:22").log)
  expect tab.texts(css(".clip")) == ["Single face", "Spotlight", "Side by side", "Single face"]
  tab.type("Ignore speech under", "3000")
  expect tab.texts(css(".clip")) == ["Single face", "Single face"]
  expect tab.is_visible("1 interjection ignored")
  tab.click("Demos")
  expect tab.texts(css("tbody td"))[4] == "2"
  tab.click("Close")
  tab.click("Export")
  tab.click("Download")
  written = tab.downloads()[0].text()
  expect written.contains(`"to_ms": 60000`) and not written.contains(`"to_ms": 20000`)
}
