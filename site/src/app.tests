import json
import test_tabs { css, open_blank_tab, open_tab, wait }
import ./rules/library { Demo }
import ./rules/logs { with_line_breaks }
import ./rules/pace { Pace }
import ./rules/timecode
import ./views/pages { layouts, paste_log, saved_demo, scrub_to }

with test_tabs

test "the example in README.md goes as it's shown" {
  tab = open_tab("/")
  for button in ["Demos", "New demo"] { tab.click(button) }

  tab.type("Title", "Hello")
  lines = "0:00 Ana joins / 0:00 Ben joins / 0:00-0:30 Ana speaks / 0:12-0:13 Ben speaks / 0:30-1:10 Ben shares / 0:30-1:10 Ben speaks / 1:30 recording ends"
  paste_log(tab, with_line_breaks(lines))
  expect layouts(tab) == [
    "0:00–0:30 Single face: Ana",
    "0:30–1:10 Slides + face: Ben’s screen, Ben",
    "1:10–1:30 Side by side: Ana, Ben",
  ]

  tab.click(css(".shapes button", text: "Side by side"))
  expect tab.texts(css(".clip.pinned")) == ["Side by side"]
  for button in ["Export", "CSV", "Download"] { tab.click(button) }

  expect tab.downloads()[0].text().lines()[..3] == [
    "demo,person,kind,from_ms,to_ms,easing,layer,x,y,width,height,opacity,end_x,end_y,end_width,end_height,end_opacity",
    "Hello,Ana,face,0,30000,hold,0,23,279,928,522,100,23,279,928,522,100",
    "Hello,Ana,face,30000,30800,smoothstep,0,23,279,928,522,100,23,279,928,522,0",
  ]
}

test "the page fits the window at any width" {
  tab = open_tab("/")
  for width in [340, 390, 800, 900, 1920] {
    tab.resize(width, 800)
    expect not tab.overflows_horizontally(css("html"))
    expect tab.bounding_box(css(".stage")).width > 280.0
  }
}

test "the page survives random clicks and typing" {
  set_time_limit(120s)
  tab = open_blank_tab()
  tab.resize(each(390, 1280), 800)
  tab.visit("/")
  tab.run_random_steps(60)
}

test "saved pins that overlap aren't loaded" {
  tab = open_tab("/")
  pin = `{"span":{"from":0,"to":9000},"layout":{"style":"even","sources":[]}}`
  for (pins, title) in [(Text(pin), "Mine"), ("{pin},{pin}", "Tidewatch (example)")] {
    demo = `{"id":1,"title":"Mine","overrides":{"pins":{"list":[` + pins + `]}}}`
    tab.store(:unsent, "demos", `{"next_id":2,"demos":[` + demo + `]}`)
    tab.reload()
    expect tab.value("Title") == title
    expect tab.is_visible("Your saved demos couldn’t be read.") == (title != "Mine")
  }
}

test "saved trims that touch aren't loaded" {
  tab = open_tab("/")
  for (from, title) in [(9001, "Mine"), (9000, "Tidewatch (example)")] {
    trims = `{"list":[{"from":0,"to":9000},{"from":` + "{from}" + `,"to":9500}]}`
    demo = `{"id":1,"title":"Mine","trims":` + trims + `}`
    tab.store(:unsent, "demos", `{"next_id":2,"demos":[` + demo + `]}`)
    tab.reload()
    expect tab.value("Title") == title
  }
}

test "changing the log, a slider, the title or Done leaves the saved pins and splits alone" {
  tab = open_tab("/")
  for (second, button) in [(30.0, "Pin"), (75.0, "Split")] {
    scrub_to(tab, second)
    tab.click(button)
  }

  overrides = saved_demo(tab).overrides
  expect overrides.pins.list.size == 1 and overrides.splits.size == 1
  paste_log(tab, "0:00 Ida joins")
  tab.type("Minimum time", "30000")
  tab.type("Ignore speech under", "500")
  tab.type("Glide", "0")
  tab.type("Title", "Solo")
  tab.click("Done")
  tab.reload()
  expect saved_demo(tab) == Demo {
    id: 1,
    title: "Solo",
    log: "0:00 Ida joins",
    pace: Pace { minimum: 30_000, interjection: 500, glide: 0 },
    overrides,
    is_done: true,
  }
}

test "a saved pin stays as it was, though its log has a dropout, a yeah and a reconnection" {
  (tab, lines) = (
    open_tab("/"),
    [
      "0:00 Ana joins / 0:00 Ben joins / 0:00 Ana speaks / 0:05 Ben speaks / 0:06 Ben stops speaking",
      "0:10-1:20 Ana shares / 0:30 Ana leaves / 0:40 Ana joins / 0:50 Ben joins / 0:50 Ben leaves",
    ],
  )
  log = json.encode(with_line_breaks(lines.join(" / ")))
  layout = `{"style":"even","sources":[{"person":"Ana","kind":"face"}]}`
  pins = `{"list":[{"span":{"from":50000,"to":70000},"layout":` + layout + `}]}`
  demo = `{"id":1,"title":"Mine","log":` + log + `,"overrides":{"pins":` + pins + `}}`
  saved = `{"next_id":2,"demos":[` + demo + `]}`
  tab.store(:unsent, "demos", saved)
  tab.reload()
  expect tab.attribute(css(".clip.pinned"), "aria-label") == "0:50–1:10 Single face: Ana"
  expect tab.texts(css(".clip"))[3] == "Slides only" and tab.stored(:unsent, "demos") == saved
}

test "an hour of a busy call can be pasted, pinned, played and exported" {
  set_time_limit(120s)
  var log = ""
  for number in 0..20 { log.add("0:{number.zero_pad(2)} Guest{number} joins\n") }

  for turn in 0..1200 {
    (from, speaker) =
      (20_000 + turn * 3000, if turn % 4 == 0 { turn * 7 / 4 % 20 } else { turn / 9 % 20 })
    log.add(
      "{timecode.show(from)}-{timecode.show(from + 900 + turn % 5 * 600)} Guest{speaker} speaks\n"
    )
  }

  tab = open_tab("/")
  paste_log(tab, log)
  tab.click("Pin")
  tab.click("Play")
  wait(2s)
  expect tab.is_visible("20 people · no problems") and tab.count(css(".clip")) > 100
  tab.click("Export")
  tab.click("Download")
  expect tab.downloads()[0].text().contains(`"length_ms": 3620300`)
}
