// A demo with no guests exports exactly as it did before.
import codec
import sha256
import ./demos { drawn }
import ./output { Format }

fn checksum(count: Size) -> Text {
  all = List.filled_by(count, drawn)
  codec.hex(sha256.sha256(Format.all.map(format => output.write(all, format)).join("").bytes))
}

// Only a ticket that changes the layouts or the export of a demo with no guests should change the
// checksum.
test "demos with no guests export as they did before" {
  expect checksum(200) == "601fc8cd4b2ebea61c906af9627f196c9064fed8cf46e85276bfd39ba78d0be3"
}
