// The files of registers that earlier versions wrote, oldest first. Each is named for the first
// thing that its version lacked.
import codec

fn files(log_in_hex: Str, count: Int?) -> List<(Text, List<u8>)> {
  var all: List<(Text, List<u8>)> = [
    ("data/journal.0", codec.from_hex(log_in_hex) else panic("the test gives hex")),
    ("data/journal.1", concat(["\n", "-".repeat(62), "\n"])),
  ]
  if count is some(records) { all.push(("data/journal.count", concat(["{records}\n"]))) }
  all
}

const log_before_the_count =
  "0a323138343231333439362031200a0a333037323937373135332031352082fd7a63ec195951a103e44e9bea"
    + "26f6197447c1a85c83bc21f54413ee414341414142424d310a0a323835353232333530382036392082fd7a63"
    + "ec195951a103e44e9bea26f6197f4bc2cef542433119f401424d310a0a333733343137303032332031313620"
    + "82fd7a63ec195951a103e44e9bea26f619814bc136e1424331424d310a0a34313838373639303837203d3136"
    + "310a"

// What a version that kept no count wrote for M1: its registration, and a settled collection.
pub fn before_the_count() -> List<(Text, List<u8>)> { files(log_before_the_count, count: none) }

const log_before_last_collected = "0a323138343231333439362031200a0a3331313734363332353420313520"
  + "849575fd7a63ecabed01195951a103e44e9bea26f6196f40c1a85c83bc21f54413ee4547594d2d3147416e6e"
  + "204c65654444453031424d31600a0a3235393531333135353120383820849575fd7a63ecabed011959516062"
  + "c27ee483e44e9bea26f6193451c2cef542433119b80b424d31c0c87fc27ee483e44e9bea26f6193651c136e1"
  + "424331424d31c0f25c0a0a34313833343137303230203d3137320a"

// What the last version without `last_collected` wrote for M1, which was signed on 2015-03-01: its
// registration, and the held submission and settlement of a collection in December 2026.
pub fn before_last_collected() -> List<(Text, List<u8>)> {
  files(log_before_last_collected, count: 2)
}

const log_before_the_correction = "0a323138343231333439362031200a0a343139393635323731362031"
  + "3520849575fd7a63ecabed01195951a403e44e9bea26f619ec4cc1a85c83bc21f54413ee414341414142424d"
  + "31191851c044bf424d3119ec4cc1a85c83bc21f54413ee414341414142424d32191851c044bf424d32600a0a"
  + "3736333034363830332031313520849575fd7a63ecabed01195951a603e44e9bea26f6191651c2cef5424331"
  + "19f401424d31191651c2cef542433119f401424d32191851c136e1424331424d31191851c136e1424331424d"
  + "32191f51c1eabd424331424d31191f51c1eabd424331424d3264c27ee483e44e9bea26f6192951c136e14243"
  + "39424d32c0f25cc1207383e44e9bea26f6193d51c2cef542433219f401424d31c1207383e44e9bea26f6193d"
  + "51c2cef542433219f401424d32c1207383e44e9bea26f6193f51c136e1424332424d320a0a34353832323930"
  + "33382033323820849575fd7a63ecabed01195951a103e44e9bea26f6193e51c1262e83bc21f54413eee0e041"
  + "44424d31600a0a32353330353533363833203d3338360a"

// What the last version that counted a returned `last_collected` wrote. M1 and M2 were signed on
// 2023-12-01 and imported with 2026-11-03, on which their C1 settled. Both were returned, and both
// mandates took a C2 on 2026-12-10. M1 was then amended. M2's C2 settled on 2026-12-12, while its
// settlement of 2026-11-20 was held.
pub fn before_the_correction() -> List<(Text, List<u8>)> {
  files(log_before_the_correction, count: 3)
}
