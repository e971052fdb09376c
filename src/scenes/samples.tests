// The commands, files and registers that the tests in this folder share.
import server/scenarios { write_file }
import ./tool { output, with_tool }

pub fn registration(id: Str, signed: Str) -> Text {
  "register {id} --debtor 'Ann Lee' --account DE01 --creditor-ref GYM-1 --signed {signed}"
}

pub const two_mandates = """
  mandate,debtor,account,creditor_ref,signed
  M1,"Lee, Ann",DE01,GYM-1,2025-01-01
  M2,Zoë Roy,FR02,GYM-2,2024-03-01
  """

pub const three_old_mandates = """
  mandate,debtor,account,creditor_ref,signed
  M1,Ann Lee,DE01,GYM-1,2020-01-31
  M2,Bob Roy,DE02,GYM-2,2020-01-31
  M3,Cy Ito,DE03,GYM-3,2020-02-29
  """

pub const dated_header = "mandate,debtor,account,creditor_ref,signed,last_collected\n"

// A row for a mandate that was signed on 2015-03-01.
pub fn old_row(id: Str, last_collected: Str) -> Text {
  "{id},Ann Lee,DE01,GYM-1,2015-03-01,{last_collected}\n"
}

pub fn import_dated(rows: Str) -> Text { output("import -", dated_header + rows) }

pub const collections_header = "mandate,collection,event,amount,date\n"

pub const one_night = collections_header
  + "M1,C1,submitted,12.50,2027-02-01\nM1,C1,settled,,2027-02-03\n"
  + "M1,C2,submitted,8,2027-02-10\nM1,C2,settled,,2027-02-12\nM1,C2,returned,,2027-02-20\n"

pub fn hold(rows: Str) -> Text { output("batch --hold -", collections_header + rows) }

// Runs a scene on a register in which M1 is active, and M2 is due to lapse.
pub fn with_two_mandates(scene: fn()) {
  with_tool(() => {
    write_file("night.csv", one_night)
    _ = output("import -", two_mandates)
    scene()
  })
}

// Runs a scene on a register in which M2 waits for H1, which a retry would record, and H2 never
// passes.
pub fn with_held_rows(scene: fn()) {
  with_two_mandates(() => {
    _ = hold("M2,C1,settled,,2027-02-03\nM9,C1,settled,,2027-02-04")
    _ = output("submit M2 C1 5 --on 2027-02-01")
    write_file("mixed.csv", one_night + "M9,C1,settled,,2027-02-04\nM8,C1,settled,,2027-02-05")
    write_file("refused.csv", collections_header + "M7,C1,settled,,2027-02-05")
    scene()
  })
}

// Runs a scene on a register in which M1 is due to lapse. dated.csv would give it a last
// collection, and register M2 with one. other.csv has another date for M1.
pub fn with_dated_files(scene: fn()) {
  with_tool(() => {
    _ = import_dated(old_row("M1", ""))
    write_file(
      "dated.csv",
      dated_header + old_row("M1", "2026-11-03") + old_row("M2", "2026-11-04"),
    )
    write_file("other.csv", dated_header + old_row("M1", "2026-11-05"))
    scene()
  })
}

pub const histories: List<Text> = ["history M1", "history M2"]

pub const held_and_histories: List<Text> = ["held --all", "history M1", "history M2"]
