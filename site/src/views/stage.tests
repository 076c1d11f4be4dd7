import test_tabs { css, open_tab }

with test_tabs

test "halfway through a glide, a tile is halfway between its two seats" {
  tab = open_tab("/")
  tab.click("Next layout")
  for _ in 0..4 { tab.press("shift+left") }

  // Chloe goes from 448 by 252 at 1449, 549 to the whole frame, over the two who fade out.
  expect tab.texts(css(".tile")) == ["Ana", "Ben", "Chloe"]
  (stage, tile) = (tab.bounding_box(css(".stage")), tab.bounding_box(css(".tile:last-child")))
  measured = [tile.x - stage.x, tile.y - stage.y, tile.width, tile.height]
  expect measured.map(it => (it * 1920.0 / stage.width).round()) == [724.0, 274.0, 1184.0, 666.0]
}

test "a layout's thumbnail has its seats, a little inset" {
  tab = open_tab("/")
  chloe = css(".clip:first-child rect:last-child")
  drawn = ["x", "y", "width", "height"].map(name => tab.attribute(chloe, name) else "")
  expect drawn == ["1473", "573", "400", "204"]
}
