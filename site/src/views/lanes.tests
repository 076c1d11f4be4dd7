import test_tabs { BrowserTab, css, open_tab }
import ../rules/library { Demo }
import ../rules/logs { question_from_judy, with_line_breaks }
import ./pages { current, exported, layouts, open_saved, paste_log, saved_demo, scrub_to }

with test_tabs

const judy = "Judy is a guest"

fn guest_lanes(tab: BrowserTab) -> List<Text> {
  expect tab.count(css(".mark")) == tab.count(css(".lane.guest"))
  tab.texts(css(".name")).filter(name => tab.count(css(".lane.guest[aria-label={name}]")) == 1)
}

test "a guest's mark pins nothing, survives a reload, and can be taken off and undone" {
  tab = open_saved(question_from_judy)
  unmarked = exported(tab)
  expect guest_lanes(tab) == [] and not tab.is_checked(judy)
  tab.click(judy)
  tab.reload()
  expect guest_lanes(tab) == ["Judy"] and tab.is_checked(judy) and tab.is_visible("Guest")
  expect tab.count(css(".clip.pinned")) == 0
    and layouts(tab) == [
      "0:00–0:20 Side by side: Ana, Ben",
      "0:20–0:50 Single face: Ana",
      "0:50–1:00 Spotlight: Judy, Ana, Ben",
      "1:00–1:10 Spotlight: Ben, Ana",
      "1:10–1:30 Side by side: Ana, Ben",
    ]

  marked = exported(tab)
  tab.click(judy)
  expect marked != unmarked and exported(tab) == unmarked and guest_lanes(tab) == []
  tab.click("Undo")
  expect tab.is_checked(judy) and exported(tab) == marked
}

test "each mark is a step to undo, by the keys too" {
  tab = open_saved(question_from_judy)
  for name in ["Judy", "Ben"] { tab.click("{name} is a guest") }

  tab.press("ctrl+z")
  expect guest_lanes(tab) == ["Judy"] and not tab.is_checked("Ben is a guest")
}

test "marking and unmarking change no pin, split or trim" {
  tab = open_saved(question_from_judy, [(80, 85)])
  for (second, button) in [(10.0, "Pin"), (30.0, "Split")] {
    scrub_to(tab, second)
    tab.click(button)
  }

  before = saved_demo(tab)
  expect before.overrides.pins.list.size == 1 and before.overrides.splits.size == 1
  tab.click(judy)
  expect Demo { ..saved_demo(tab), guests: before.guests } == before
  expect layouts(tab)[0] == "0:00–0:20 Grid: Judy, Ana, Ben"
  tab.click(judy)
  expect saved_demo(tab) == before
}

test "a silent guest isn't offered but can be added, and Clear all leaves her mark" {
  tab = open_saved(question_from_judy)
  tab.click(judy)
  grid = css(".shapes button", text: "Grid")
  scrub_to(tab, 55.0)
  tab.click(grid)
  expect current(tab) == "0:50–1:00 Grid: Ana, Ben, Judy"
  tab.click("Undo")
  scrub_to(tab, 30.0)
  expect tab.is_disabled(grid)
  tab.click(css(".shapes button", text: "Side by side"))
  expect current(tab) == "0:20–0:50 Side by side: Ana, Ben" and tab.is_visible("Unpin")
  tab.click("Add Judy")
  expect exported(tab).split_text(`"from_ms":20000,"to_ms":50000,"easing":"hold"`).list().size == 4
  tab.click("Clear all of this demo’s pins and splits")
  expect tab.count(css(".clip.pinned")) == 0 and guest_lanes(tab) == ["Judy"]
}

test "a mark goes by the name, waits for it to come back, and belongs to one demo" {
  tab = open_saved(question_from_judy)
  tab.click(judy)
  text = with_line_breaks(question_from_judy)
  paste_log(tab, text.replace("Judy", "JUDY"))
  expect guest_lanes(tab) == ["JUDY"] and layouts(tab)[0] == "0:00–0:20 Side by side: Ana, Ben"
  paste_log(tab, text.lines().filter(line => not line.contains("Judy")).join("\n"))
  expect guest_lanes(tab) == []
  paste_log(tab, text)
  expect guest_lanes(tab) == ["Judy"]
  for button in ["Demos", "New demo"] { tab.click(button) }

  paste_log(tab, text)
  expect not tab.is_checked(judy) and layouts(tab)[0] == "0:00–0:20 Grid: Judy, Ana, Ben"
  tab.click("Previous demo")
  expect tab.is_checked(judy)
}

test "marks that are made in two tabs are both kept" {
  tab = open_saved(question_from_judy)
  other = open_tab("/")
  tab.click(judy)
  other.click("Ben is a guest")
  expect guest_lanes(tab) == ["Judy", "Ben"] and guest_lanes(other) == ["Judy", "Ben"]
}

test "the list of demos counts the layouts that are left once a guest is marked" {
  tab = open_saved("0:00 Ana joins / 0:20 Judy joins / 1:00 recording ends")
  tab.click(judy)
  tab.click("Demos")
  expect tab.texts(css("tbody td")).join("|") == "Tide|To do|1:00|2|1|0|0|"
}
