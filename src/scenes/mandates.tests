// Registering and cancelling a mandate, and recording its collections.
import server/scenarios { run_command }
import ./samples { collections_header, registration }
import ./tool { failed, file_refused, output, with_tool }

with scenarios

test "a mandate is registered once" {
  with_tool(() => {
    expect output(registration("M1", "2024-02-29"))
      == "recorded: M1 is active, lapse date 2027-02-28\n"
    expect output(registration("M1", "2024-02-29"))
      == "already recorded: M1 is active, lapse date 2027-02-28\n"
    expect run_command(registration("M1", "2024-03-01"))
      == failed(1, "M1: that id is already registered, with another date or other details")
  })
}

test "a mandate's life, one command at a time" {
  active = "recorded: M1 is active, lapse date 2027-02-28\n"
  cancelled = "recorded: M1 is cancelled on 2026-03-03\n"
  with_tool(() => {
    expect output(registration("M1", "2024-02-29").replace("DE01", "DE1")) == active
    expect output("amend M1 --account DE2 --on 2025-06-01") == active
    file = "mandate,debtor,account,creditor_ref,signed\nM1,Ann Lee,DE3,GYM-1,2024-02-29\n"
    expect run_command("import -", input: file) == file_refused([
      "line 2: M1: that id is already registered, with another date or other details",
    ])
    expect output("submit M1 C1 12.50 --on 2026-03-02") == active
    expect output("cancel M1 --on 2026-03-03") == cancelled
    expect output("return M1 C1 --on 2026-03-06") == cancelled
    expect run_command("submit M1 C2 12.50 --on 2026-03-01")
      == failed(1, "M1: the mandate was cancelled")
  })
}

test "a settlement moves the lapse date, and its return moves it back" {
  with_tool(() => {
    _ = output(registration("M1", "2025-01-31"))
    expect output("submit M1 C1 12.50 --on 2027-02-01")
      == "recorded: M1 is active, lapse date 2028-01-31\n"
    expect output("settle M1 C1 --on 2027-02-03")
      == "recorded: M1 is active, lapse date 2030-02-03\n"
    expect output("return M1 C1") == "recorded: M1 is active, lapse date 2028-01-31\n"
    expect run_command("settle M1 C2") == failed(1, "M1: the mandate has no such collection")
    expect run_command("settle M2 C1") == failed(1, "M2: there's no such mandate")
  })
}

test "a cancelled or dormant mandate takes no collection" {
  with_tool(() => {
    _ = output(registration("M1", "2025-01-31"))
    expect output("amend M1 --account DE02").starts_with("recorded")
    expect output("cancel M1") == "recorded: M1 is cancelled on 2027-03-01\n"
    expect run_command("submit M1 C1 5") == failed(1, "M1: the mandate was cancelled")

    _ = output(registration("M2", "2024-03-01"))
    expect run_command("submit M2 C1 5") == failed(1, "M2: the mandate has lapsed")
  })
}

test "a settlement that's reported after its return is recorded, and doesn't stop the file" {
  with_tool(() => {
    _ = output(registration("M1", "2025-01-31"))
    returned = "M1,C1,submitted,10.00,2026-04-01\nM1,C1,returned,,2026-04-08\n"
    expect output("batch -", collections_header + returned) == "2 recorded, 0 already recorded\n"
    settled = "M1,C1,settled,,2026-04-03\nM1,C2,submitted,10.00,2026-04-09\n"
    expect output("batch -", collections_header + settled) == "2 recorded, 0 already recorded\n"

    expect output("history M1").lines()[7]
      == "2026-04-03  2027-03-01  active, lapse date 2028-01-31  collection C1 settled"
    expect output("settle M1 C1 --on 2026-04-03")
      == "already recorded: M1 is active, lapse date 2028-01-31\n"
    expect run_command("settle M1 C1 --on 2026-04-04")
      == failed(1, "M1: the collection was already settled, on another date")
  })
}

test "a returned collection settles on any day from its submission to today, and to no effect" {
  on = each("2023-01-25", "2023-01-30", "2023-01-31", "2027-03-01")
  with_tool(() => {
    _ = output(registration("M4", "2020-01-31"))
    _ = output("submit M4 C1 9 --on 2023-01-25")
    _ = output("return M4 C1 --on 2023-01-30")
    expect run_command("settle M4 C1 --on 2023-01-24")
      == failed(1, "M4: the date is before the collection was submitted")
    expect run_command("settle M4 C1 --on 2027-03-02") == failed(1, "M4: the date is in the future")
    expect output("settle M4 C1 --on {on}") == "recorded: M4 is active, lapse date 2023-01-31\n"
    expect output("lapse") == "M4 lapsed on 2023-01-31\n1 marked as lapsed\n"
  })
}
