// Notices any change to the exports of some drawn demos with no guests. It doesn't say that they're
// right.
import codec
import sha256
import ./demos { drawn }
import ./output { Format }

fn checksum(count: Size) -> Text {
  all = List.filled_by(count, drawn)
  codec.hex(sha256.sha256(Format.all.map(format => output.write(all, format)).join("").bytes))
}

// Only a ticket that changes the layouts or the export of a demo with no guests should change the
// checksum.
test "the exports of 200 drawn demos with no guests have the recorded checksum" {
  expect checksum(200) == "601fc8cd4b2ebea61c906af9627f196c9064fed8cf46e85276bfd39ba78d0be3"
}
