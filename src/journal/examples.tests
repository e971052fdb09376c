// Values that the journal's tests share with the command's.
import codec

const earlier_log = "0a323138343231333439362031200a0a333037323937373135332031352082fd7a63ec1959"
  + "51a103e44e9bea26f6197447c1a85c83bc21f54413ee414341414142424d310a0a3238353532323335303820"
  + "36392082fd7a63ec195951a103e44e9bea26f6197f4bc2cef542433119f401424d310a0a3337333431373030"
  + "3233203131362082fd7a63ec195951a103e44e9bea26f619814bc136e1424331424d310a0a34313838373639"
  + "303837203d3136310a"

// What a version that kept no count wrote for M1: its registration, and a settled collection.
pub fn earlier_version_files() -> List<(Text, List<u8>)> {
  [
    ("data/journal.0", codec.from_hex(earlier_log) else panic("the test gives hex")),
    ("data/journal.1", concat(["\n", "-".repeat(62), "\n"])),
  ]
}
