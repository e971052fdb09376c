// Values that the journal's tests share with the command's.
import codec

const earlier_log = "0a323138343231333439362031200a0a333037323937373135332031352082fd7a63ec1959"
  + "51a103e44e9bea26f6197447c1a85c83bc21f54413ee414341414142424d310a0a3238353532323335303820"
  + "36392082fd7a63ec195951a103e44e9bea26f6197f4bc2cef542433119f401424d310a0a3337333431373030"
  + "3233203131362082fd7a63ec195951a103e44e9bea26f619814bc136e1424331424d310a0a34313838373639"
  + "303837203d3136310a"

// What a version that kept no count wrote for M1: its registration, and a settled collection.
pub fn earlier_version_files() -> List<(Text, List<u8>)> {
  [
    ("data/journal.0", codec.from_hex(earlier_log) else panic("the test gives hex")),
    ("data/journal.1", concat(["\n", "-".repeat(62), "\n"])),
  ]
}

const log_before_last_collected = "0a323138343231333439362031200a0a3331313734363332353420313520"
  + "849575fd7a63ecabed01195951a103e44e9bea26f6196f40c1a85c83bc21f54413ee4547594d2d3147416e6e"
  + "204c65654444453031424d31600a0a3235393531333135353120383820849575fd7a63ecabed011959516062"
  + "c27ee483e44e9bea26f6193451c2cef542433119b80b424d31c0c87fc27ee483e44e9bea26f6193651c136e1"
  + "424331424d31c0f25c0a0a34313833343137303230203d3137320a"

// What the last version without `last_collected` wrote for M1, which was signed on 2015-03-01: its
// registration, and the held submission and settlement of a collection in December 2026.
pub fn files_before_last_collected() -> List<(Text, List<u8>)> {
  [
    ("data/journal.0", codec.from_hex(log_before_last_collected) else panic("the test gives hex")),
    ("data/journal.1", concat(["\n", "-".repeat(62), "\n"])),
    ("data/journal.count", concat(["2\n"])),
  ]
}
