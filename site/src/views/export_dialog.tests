import test_tabs { css, open_tab }
import ./pages { scrub_to }

with test_tabs

test "the download has what was pinned, for this demo or for all of them" {
  tab = open_tab("/")
  scrub_to(tab, 110.0)
  tab.click(css(".shapes button", text: "Single face"))
  tab.click("Export")
  tab.click("CSV")
  tab.click("Download")
  tab.click("All demos")
  tab.click("JSON")
  tab.click("Download")

  [one, all] = tab.downloads() else panic("there are two downloads")
  expect one.name == "tidewatch-example-layouts.csv" and all.name == "all-demos-layouts.json"
  expect one.text().replace("\"", "").contains("Ana,face,99000,124000,hold,0,0,0,1920,1080,100")
  expect all.text().contains("Imani") and all.text().contains("Chloe")
  expect not one.text().contains("Imani")
}

test "the edit list has its own file name" {
  tab = open_tab("/")
  for button in ["Export", "Edit list", "Download"] { tab.click(button) }

  [list] = tab.downloads() else panic("there's one download")
  expect list.name == "tidewatch-example-edit-list.csv"
  expect list.text().replace("\"", "").lines()[1..] == ["Tidewatch (example),0,180000,0"]
}
