import test_tabs { css, open_blank_tab, open_tab }

with test_tabs

test "the page fits the window at any width" {
  tab = open_tab("/")
  for width in [340, 390, 800, 900, 1920] {
    tab.resize(width, 800)
    expect not tab.overflows_horizontally(css("html"))
    expect tab.bounding_box(css(".stage")).width > 280.0
  }
}

test "the page survives random clicks and typing" {
  set_time_limit(120s)
  tab = open_blank_tab()
  tab.resize(each(390, 1280), 800)
  tab.visit("/")
  tab.run_random_steps(60)
}

test "saved pins that overlap aren't loaded" {
  tab = open_tab("/")
  pin = `{"span":{"from":0,"to":9000},"layout":{"style":"even","sources":[]}}`
  for (pins, title) in [(Text(pin), "Mine"), ("{pin},{pin}", "Tidewatch (example)")] {
    demo = `{"id":1,"title":"Mine","overrides":{"pins":{"list":[` + pins + `]}}}`
    tab.store(:unsent, "demos", `{"next_id":2,"demos":[` + demo + `]}`)
    tab.reload()
    expect tab.value("Title") == title
  }
}
