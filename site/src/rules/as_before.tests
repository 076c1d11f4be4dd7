// A demo with no guests exports exactly as it did before.
import codec
import sha256
import ./demos { drawn }
import ./output { Format }

fn checksum(count: Size) -> Text {
  all = List.filled_by(count, drawn)
  codec.hex(sha256.sha256(Format.all.map(format => output.write(all, format)).join("").bytes))
}

// Only a ticket that changes the layouts or the export of a demo with no guests should change the
// checksum.
test "demos with no guests export as they did before" {
  expect checksum(200) == "635fc29662296739c89ff9cc12b2078a5b468f35c5465d00279ee61de9e3df38"
}
