// A demo with no guests exports exactly as it did before there were any.
import codec
import sha256
import ./demos { drawn }
import ./output { Format }

fn checksum(count: Size) -> Text {
  all = List.filled_by(count, drawn)
  codec.hex(sha256.sha256(Format.all.map(format => output.write(all, format)).join("").bytes))
}

// The checksum was taken before guests were added. Only a ticket that changes the layouts or the
// export of a demo with no guests should change it.
test "demos with no guests export as they always have" {
  expect checksum(200) == "a9022cea0e4cc6949d01160755fd58f9726d887c77decd468860fd88093ed5e9"
}
