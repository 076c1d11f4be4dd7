import ./calls { trio }

pub fn guests_of(names: [Text]) -> Guests {
  var all = Guests()
  for name in names { all.set(name, true) }

  all
}

test "a mark goes by the name, whatever its capitals, and does nothing for one that's missing" {
  expect guests_of(["CY", "Di", "ana"]).mark(trio([])).guests == ["Ana", "Cy"]
  expect guests_of(["ÉLISE"]).mark(trio(["0:10 élise joins"])).guests == ["élise"]
}

test "unmarking someone takes their mark under any spelling, and leaves the others" {
  var all = guests_of(["Judy", "Di", "JUDY"])
  all.set("judy", false)
  expect all == guests_of(["Di"])
}
