// Registers that earlier versions wrote, and the bytes that this one has to go on writing.
import codec
import server/scenarios { check_all_or_nothing, read_file_bytes, run_command, write_file }
import /src/journal/old_registers
import ./samples { hold, import_dated, old_row }
import ./tool { failed, output, with_machine, with_tool }

with scenarios

test "whatever fails, a register from before the count takes its first new change, or none of it" {
  set_time_limit(120s)
  with_machine(() => {
    for (path, contents) in old_registers.before_the_count() { write_file(path, contents) }
    check_all_or_nothing("cancel M1", reads: ["history M1"])
  })
}

test "a mandate from before last_collected is given its date, and its held rows then pass" {
  with_machine(() => {
    for (path, contents) in old_registers.before_last_collected() { write_file(path, contents) }
    expect output("held").lines()[1] == "H1,M1,C1,submitted,30.00,2026-12-01,the mandate has lapsed"
    expect import_dated(old_row("M1", "2026-11-03")) == "1 recorded, 0 already recorded\n"
    expect output("retry") == "H1 recorded\nH2 recorded\n2 recorded, 0 held\n"
    expect output("history M1").starts_with("M1 is active, lapse date 2029-12-03\n")
  })
}

test "a register from before the correction keeps what was let in, with the right lapse date" {
  with_machine(() => {
    for (path, contents) in old_registers.before_the_correction() { write_file(path, contents) }
    first = output("history M1")
    expect first.starts_with("M1 is active, lapse date 2026-12-01\n")
    expect first.contains("collection C2 submitted") and first.contains(`from "B" to "D"`)
    expect output("history M2").starts_with("M2 is active, lapse date 2029-12-12\n")

    // New changes are judged by the right date, and are replayed so.
    expect run_command("submit M1 C3 5 --on 2026-12-10") == failed(1, "M1: the mandate has lapsed")
    expect output("settle M1 C2 --on 2026-12-12") == "recorded: M1 is lapsed\n"
    expect output("history M1").starts_with("M1 is lapsed\n")
    expect output("submit M2 C3 5") == "recorded: M2 is active, lapse date 2029-12-12\n"
  })
}

const expected_log =
  "0a323138343231333439362031200a0a3134303736383838373320313520852f279575fd7a63ecabedc0646a"
    + "01198e51a303e44e9bea26f6196f40c1a85c83bc21f54413ee4547594d2d3147416e6e204c65654444453031"
    + "424d31191851c044bf424d31196f40c1a85c83bc21f54413ee4547594d2d3147416e6e204c65654444453031"
    + "424d32600a0a333937363837303530322031333720852f279575fd7a63ecabedc0646a01198e51a103e44e9b"
    + "ea26f6198e51c1262e83bc21f54413eee0e04444453032424d31600a0a333134303333333239322032303420"
    + "852f279575fd7a63ecabedc0646a01198e51a103e44e9bea26f6195651c2cef542433119f401424d3162c27e"
    + "e483e44e9bea26f6195751c136e1424331424d39c01a2ac1207383e44e9bea26f6195851c136e1424331424d"
    + "310a0a3733363637343636382033313020852f279575fd7a63ecabedc0646a01198e51a103e44e9bea26f619"
    + "8e51c1eabd424331424d31600a0a333831393431353236342033363520852f279575fd7a63ecabedc0646a01"
    + "198e516061c2ee220141780a0a333130383533393036392034303820852f279575fd7a63ecabedc0646a0119"
    + "8e51a103e44e9bea26f6198e51c0759a424d31600a0a323538343334363538372034363120852f279575fd7a"
    + "63ecabedc0646a01198e51a103e44e9bea26f6198e51c05a85424d32600a0a363836343230363034203d3531"
    + "340a"

// Between them, these commands write every kind of step, in both of a record's lists.
test "the journal is written byte for byte as it always was" {
  with_tool(() => {
    _ = import_dated(old_row("M1", "2026-11-03") + old_row("M2", ""))
    _ = output("amend M1 --account DE02")
    _ = hold("M1,C1,submitted,5,2027-01-04\nM9,C1,settled,,2027-01-05\nM1,C1,settled,,2027-01-06")
    _ = output("return M1 C1")
    _ = output("dismiss H1 --reason x")
    _ = output("cancel M1")
    _ = output("lapse")
    log = read_file_bytes("data/journal.0") else panic("the log starts in this file")
    expect codec.hex(log[..log.find_or_end(0)]) == expected_log
  })
}
