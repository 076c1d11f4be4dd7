import random
import test_tabs { BrowserTab, css, open_tab }
import ../rules/logs { ana_then_ben, with_line_breaks }
import ./pages { current, layouts, open_saved, paste_log, scrub_to, trims }

with test_tabs

test "typing a time moves the cut, and the same layout stays selected" {
  tab = open_tab("/")
  expect tab.is_disabled("From")
  scrub_to(tab, 14.0)
  tab.type("From", "0:16.25")
  tab.press("enter")
  expect current(tab) == "0:16.25–0:37 Single face: Chloe"
  expect tab.texts(css(".clip.pinned")) == ["Spotlight"]
}

test "a time that won't do is refused, and isn't carried to the next layout" {
  tab = open_tab("/")
  for typed in ["soon", "0:37", "0:00"] {
    tab.type("To", typed)
    tab.press("enter")
    expect tab.is_visible("Give a time between 0:00 and 0:37.") and tab.is_disabled("Undo")
  }

  tab.click("Next layout")
  expect tab.value("To") == "0:37" and tab.count(css(".range p")) == 0
}

test "a time that's left by a click on the timeline goes to the layout that it was typed for" {
  tab = open_tab("/")
  tab.type("To", "0:20")
  scrub_to(tab, 25.0)
  expect tab.texts(css(".clip.pinned")) == ["Spotlight"]
  expect current(tab) == "0:20–0:37 Single face: Chloe"
}

test "a time that was typed for a demo that has gone pins nothing in the next one" {
  (tab, other) = (open_tab("/"), open_tab("/"))
  tab.type("To", "0:20")
  other.click("Demos")
  other.click("Delete Tidewatch (example)")
  tab.press("enter")
  expect tab.value("Title") == "Pantry Pal (example)" and tab.count(css(".clip.pinned")) == 0
}

test "a typed time is dropped once the demo has changed, so it can't undo that change" {
  set_time_limit(120s)
  (tab, other) = (open_tab("/"), open_tab("/"))
  tab.type("To", "0:20")
  match each("shape", "log", "pace") {
    "shape" => other.click(css(".shapes button", text: "Grid"))
    "log" => paste_log(other, "0:00 Ida joins\n0:30-1:00 Jo joins")
    else => other.type("Minimum time", "30000")
  }

  saved = tab.stored(:unsent, "demos")
  tab.press("enter")
  expect tab.stored(:unsent, "demos") == saved and tab.value("To") == other.value("To")
}

test "typing a trim's end moves it, pins nothing, and keeps the trim selected" {
  tab = open_saved(ana_then_ben, [(0, 47)])
  expect layouts(tab).map(label => label.cut_text("–").0) == ["0:47", "0:53", "1:20"]
  tab.type("To", "0:49")
  tab.press("enter")
  expect trims(tab) == ["0:00–0:49"] and layouts(tab)[0] == "0:49–0:55 Spotlight: Ben, Ana"
  tab.type("From", "0:30")
  tab.press("enter")
  expect trims(tab) == ["0:30–0:49"] and tab.is_visible("Restore")
  expect tab.count(css(".clip.pinned")) == 0
}

test "a typed time that would empty a trim or the video is refused with a reason" {
  tab = open_saved(ana_then_ben, [(0, 10), (20, 90)])
  for (typed, reason) in [
    ("0:00", "That trim would be empty."),
    ("0:20", "That trim would leave no video."),
    ("soon", "Give a time, such as 0:10."),
  ] {
    tab.type("To", typed)
    tab.press("enter")
    expect tab.texts(css(".range p")) == [reason] and tab.is_disabled("Undo")
  }

  tab.type("To", "0:25")
  scrub_to(tab, 15.0)
  expect tab.has_text(css(".toast"), "That trim would leave no video.") and tab.is_disabled("Undo")
}

test "a time that's left by a click goes to what it was typed for, between a trim and a layout" {
  tab = open_saved(ana_then_ben, [(5, 10)])
  scrub_to(tab, 7.0)
  tab.type("To", "0:12")

  // The field is disabled for the layout that ends at the trim.
  scrub_to(tab, each(2.0, 30.0))
  expect trims(tab) == ["0:05–0:12"]
  scrub_to(tab, 30.0)
  tab.type("To", "0:55")
  scrub_to(tab, 7.0)
  expect layouts(tab)[2] == "0:20–0:55 Single face: Ana" and trims(tab) == ["0:05–0:12"]
}

const pasted_log = with_line_breaks(ana_then_ben)

// The log is pasted, so that the browser has that to undo.
fn open_pasted(trimmed: [(Int, Int)] = []) -> BrowserTab {
  tab = open_saved("", trimmed)
  tab.paste("Log", pasted_log)
  scrub_to(tab, 25.0)
  tab
}

test "the keys undo a cut's time once it's entered, and only its text before that" {
  set_time_limit(120s)
  tab = open_pasted()
  tab.type("To", "1:00")
  tab.press("enter")
  tab.press("ctrl+z")
  expect current(tab) == "0:20–0:50 Single face: Ana" and tab.value("To") == "0:50"
  scrub_to(tab, 26.0)
  expect current(tab) == "0:20–0:50 Single face: Ana" and tab.count(css(".clip.pinned")) == 0
  tab.press_in("To", "ctrl+shift+z")
  expect current(tab) == "0:20–1:00 Single face: Ana" and tab.value("To") == "1:00"

  tab.type("To", "1:05")
  for _ in 0..10 { tab.press("ctrl+z") }

  expect tab.value("Log") == pasted_log and tab.value("To") == "1:00"
  expect current(tab) == "0:20–1:00 Single face: Ana"
}

test "an entered time is undone as a whole, though the focus has gone to another field" {
  tab = open_pasted()
  tab.type("To", "1:00")
  tab.press("enter")
  tab.press_in("Log", "ctrl+z")
  expect current(tab) == "0:20–0:50 Single face: Ana" and tab.value("To") == "0:50"
  scrub_to(tab, 26.0)
  expect tab.count(css(".clip.pinned")) == 0 and tab.value("Log") == pasted_log
}

test "a time that was refused is still only text to the keys" {
  tab = open_pasted()
  tab.type("To", "soon")
  tab.press("enter")
  for _ in 0..2 { tab.press("ctrl+z") }

  expect tab.value("To") == "0:50" and tab.count(css(".range p")) == 0
  expect tab.value("Log") == pasted_log
}

test "a refused time can be restored by the keys, and its reason stays while it's corrected" {
  tab = open_pasted()
  reason: List<Text> = ["Give a time between 0:20 and 1:20."]
  tab.type("To", "soon")
  for key in ["enter", "ctrl+z", "ctrl+shift+z"] { tab.press(key) }

  expect tab.value("To") == "soon" and tab.texts(css(".range p")) == []
  tab.press("enter")
  tab.type("To", "1:00")
  expect tab.texts(css(".range p")) == reason
  tab.press("enter")
  expect tab.texts(css(".range p")) == [] and current(tab) == "0:20–1:00 Single face: Ana"
}

test "a time that's refused as it's left gives its reason beside the next layout's own time" {
  tab = open_pasted()
  tab.type("To", "soon")
  scrub_to(tab, 60.0)
  expect tab.texts(css(".range p")) == ["Give a time between 0:20 and 1:20."]
  expect tab.value("To") == "1:20" and tab.count(css(".toast")) == 0
  for key in ["ctrl+z", "ctrl+shift+z"] { tab.press_in("To", key) }

  expect tab.value("To") == "1:20" and tab.texts(css(".range p")) == []
  expect tab.value("Log") == pasted_log
}

test "a refused time is lost if it's undone from another field" {
  tab = open_pasted()
  tab.type("To", "soon")
  tab.press_in("Log", "ctrl+z")
  tab.press_in("To", "ctrl+shift+z")
  expect tab.value("To") == "0:50" and tab.value("Log") == pasted_log
}

test "a time that changes nothing stays as it was typed, but counts as entered" {
  tab = open_pasted([(20, 50)])
  tab.type("To", "0:50.0")
  tab.press("enter")
  expect tab.value("To") == "0:50.0" and trims(tab) == ["0:20–0:50"]
  tab.press("ctrl+z")
  expect tab.value("Log") == ""
}

// The playhead is at 0:25, in a layout or a trim from 0:20 to 0:50.
table Field | label: Str | times: List<Text> {
  from      | "From"     | ["0:20", "0:12", "0:17", "0:22"]
  to        | "To"       | ["0:50", "0:44", "0:55", "1:00"]
}

type Step = types | enters | undoes | redoes

test "in any order, the keys act as the buttons do, or on just the text that's being typed" {
  set_time_limit(120s)
  (field, is_trim) = (each(Field.from, Field.to), each(false, true))
  tab = open_pasted(if is_trim { [(20, 50)] } else { [] })
  tab.focus(field.label)
  var rng = random.new(2 * Int(field) + if is_trim { 1 } else { 0 })
  var entered: List<Text> = [field.times[0]], now = 0, typed: Text? = none, is_typed_shown = false
  for _ in 0..24 {
    match Step.all[rng.below(4)] {
      :types => {
        time = field.times.filter(it => it != entered[now])[rng.below(3)]
        tab.type(field.label, time)
        typed = time
        is_typed_shown = true
      }
      :enters => {
        tab.press("enter")
        if typed.take() is some(time) and is_typed_shown {
          entered.truncate(now + 1)
          entered.push(time)
          now += 1
        }
      }
      :undoes => {
        // One more would take back the paste, as the button does.
        if typed is none and now == 0 { continue }
        tab.press("ctrl+z")
        if typed is none { now -= 1 } else { is_typed_shown = false }
      }
      :redoes => {
        tab.press("ctrl+shift+z")
        if typed is none { now = min(now + 1, entered.size - 1) } else { is_typed_shown = true }
      }
    }

    expect tab.value(field.label)
      == if is_typed_shown { typed else entered[now] } else { entered[now] }
    expect (if is_trim { trims(tab)[0] } else { current(tab) else "" }).contains(entered[now])
    expect tab.is_disabled("Redo") == (now == entered.size - 1) and tab.value("Log") == pasted_log
  }
}
