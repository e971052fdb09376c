# Mandate Register Journal

`mandates` is a command that keeps a collections department's register of direct-debit mandates. Staff
use it to register, amend and cancel mandates. A nightly job uses it to record each collection as
submitted, settled or returned, and to mark the mandates that have lapsed.

A mandate lapses after 36 months without a settled collection, and a collection that's returned doesn't
count. Every change is written to a journal before it's acknowledged, so a crash or a power loss takes
nothing back.

## An example
Build the program with `stet build`, and put tmp/main on your PATH as `mandates`. Then run this in an
empty folder. It makes a register, registers one mandate, and runs the nightly job on a file from the bank.

```sh
mandates init
mandates register M1 --debtor 'Ann Lee' --account DE89370400440532013000 \
  --creditor-ref GYM-1 --signed 2020-01-31

cat > tonight.csv <<END
mandate,collection,event,amount,date
M1,C1,submitted,12.50,2021-03-01
M1,C1,settled,,2021-03-03
M1,C2,submitted,12.50,2022-03-01
M1,C2,settled,,2022-03-03
M1,C2,returned,,2022-03-10
M9,C1,submitted,30.00,2022-03-01
END

mandates batch --hold tonight.csv && mandates retry && mandates lapse
```

It prints this:

```text
the register is ready
recorded: M1 is active, lapse date 2023-01-31
H1 held: M9: there's no such mandate
5 recorded, 0 already recorded, 1 held, 0 dismissed
H1 held: M9: there's no such mandate
0 recorded, 1 held
M1 lapsed on 2024-03-03
1 marked as lapsed
```

The last command line is the nightly run, and a scheduler should run it in that order. `batch --hold`
records the rows that the rules accept and holds the others, `retry` tries the held rows again, and
`lapse` marks the mandates whose time has run out. Here C2 was returned, so M1 lapsed 36 months after C1
settled. The row for M9 waits, because nobody has registered M9.

Read the output of all three, since a settlement that comes too late also ends its mandate, and the
command that records it says so only once.

## Everyday use
`mandates --help` lists the commands. The register is in the folder `data`, or in the one that `--data DIR`
names. Staff record one change at a time with `register`, `amend`, `cancel`, `submit`, `settle` and
`return`, where `--on` gives the day if it isn't today. `due` lists the mandates that are near their lapse
date, and `history` prints all that has happened to one. Commands that run at the same time take turns.

`import` registers the mandates in a CSV file with the columns `mandate`, `debtor`, `account`,
`creditor_ref` and `signed`. It records the whole file or none of it, and so does `batch` without `--hold`.
Both read standard input if the file's name is `-`.

- After a crash, run the same command or file again. Nothing is recorded twice.
- Give `--on` when you run an amendment again on a later day. Otherwise it counts as a new amendment, and
  can bring back old details.
- Run every command in one time zone, since a zone that's ahead can end a mandate a day early.
- Check that a file has arrived in full before you run it. One that's cut short can pass for a whole one,
  so that 12.50 is recorded as 12, and an amount can't be corrected.

| Exit code | Meaning |
|-|-|
| 0 | It's done, and any change or held row is on disk. |
| 1 | The rules refused it, so nothing was recorded. |
| 2 | The command line or the file is wrong, or the folder has no register. |
| 3 | The journal is damaged or the disk failed. The message says whether the change may be recorded. |
| 4 | It's done, but the output was lost. |

Every command reads the whole journal. With 10,000 mandates and ten years of monthly collections, that
takes about a second and 700 MB of memory. Holding that many rows at once takes about 2 GB.

## Held rows
A held row waits until any command records the same change, or until staff close it, as with
`mandates dismiss H1 --reason 'not ours'`. `held` lists the waiting rows as CSV, and `held --all` adds the
closed ones.

- A held settlement that's dated before the lapse date may yet keep its mandate alive. So `lapse` leaves
  that mandate alone, and prints a line such as `M1 waits for H3` each night.
- A return that's held or dismissed doesn't stop its collection from counting.
- `held` prints cells as they came, even one that a spreadsheet would take for a formula.

If a collection's id is used twice, the second submission is held. So is each settlement or return with
that id from that date on, even after you dismiss the submission. If such a row belongs to the old
collection, record it with `settle` or `return`. If it belongs to the new one, record that collection under
an unused id, and only then dismiss the held rows.

## Taking on an old mandate
Give `import` the optional column `last_collected`, with the day on which the mandate's last collection
settled. The 36 months then run from that day. If the mandate is already registered, run its row again with
the date filled in, and with its details as they now stand. The date can't be corrected.

Do this before the next nightly run, because a mandate that's marked as lapsed stays so. Afterwards, check
that `mandates due --days 0` lists only mandates that should lapse.

The date stops counting once the register has a returned collection that settled on that very day. So record
an earlier good collection first, with `submit` and `settle`. Otherwise the lapse date can go back to 36
months after signing, the earlier collection is refused, and the mandate may lapse that night.

## Backups and damage
This command takes a safe copy, in a new folder such as `backup-2027-01-07-230000-x7Kq2b`. It needs `flock`
and GNU coreutils.

    copy=$(mktemp -d backup.partial.XXXXXX) &&
      flock --shared data/ cp -RLp data/. "$copy" && sync "$copy"/* "$copy" &&
      mandates --data "$copy" due > /dev/null &&
      mv -T "$copy" "backup-$(date +%F-%H%M%S)-${copy##*.}" && sync .

If it fails, it may leave a `backup.partial.*` folder. That isn't a backup, so delete it when none is running.

Stop all commands before you restore a backup. Restore the whole folder, and never mix the files of two
copies. An older copy can't be told from a current one, so record what has happened since before `lapse`
runs, or it may end mandates that are live.

The changes are in journal.0 and journal.1, and journal.count says how many records those have to hold. If
damage to one of the files has lost a change, every command exits with 3 and leaves the files alone. If only
the count is lost, and you're sure that the rest is whole, `echo 0 > data/journal.count` accepts it.

## Earlier versions
A register that an earlier version wrote still opens, and keeps every change and each mandate's status. That
includes amendments that were recorded twice or out of order. There's no going back, since earlier versions
refuse a register once this one has recorded, held or dismissed anything in it.

- An earlier version counted a `last_collected` even if it was returned. Such a mandate now takes the
  corrected lapse date, which `history` shows on every line. So record its earlier good collections before
  you upgrade, and check `mandates due --days 0` before the next nightly run.
- A collection that the wrong date let in counts like any other. If it has yet to settle, and does so on or
  after the corrected lapse date, the mandate lapses.
- A register with no journal.count gets one from the first command that could change it. It's fully
  protected against lost changes from its next recorded change on.
- An earlier version's reports don't wait in line, so they can keep a change waiting.

## What's proved
The proofs start once a command line or a file has been read, and take today's date as given. They cover new
changes, and stop at the library that writes the log. `stet prove --list-claims` lists every claim.

- A mandate's lapse date is 36 calendar months after its latest settled collection that hasn't been returned,
  or after signing if there's none, with the day clamped to the end of the month. A `last_collected` counts
  as a settled collection, unless a returned one settled that day. A return never makes that date later.
- A lapsed or cancelled mandate stays so, and gains no collection. No mandate gains one that's dated on or
  after its lapse date.
- No mandate is marked as lapsed before its lapse date, or while a settlement dated before that is waiting.
  `lapse` marks every other active mandate whose date has come, and touches nothing else.
- `batch` and `retry` list exactly the mandates that they ended, and `import` ends none. The order and the
  dates that are printed are only tested.
- A change is accepted exactly when the conditions in src/rules/effects.stet allow it. One that's refused or
  repeated changes nothing, and no change touches another mandate.
- A collection's amount and dates, and a `last_collected`, are never overwritten. An amendment sets only the
  details that it names, and never one that was given with a later date.
- A new change, or a file that has any, succeeds only once the log has accepted a record with all of them and
  the count has been saved. For `import`, that covers each row's id and dates. Storing and comparing its name,
  account and reference is only tested.
- With `--hold`, every row ends up recorded, waiting or dismissed. A held row changes no mandate, is never
  removed, and keeps its number and its first reason.
- `batch --hold` and `retry` record a row exactly when it's new, the rules accept it, it isn't dismissed, and
  it can't belong to a held submission with a reused id. Telling a dismissed row from a waiting one is only
  tested.
- Replaying a command's record gives exactly the register that the command ended with. The replay rejects a
  record that can't be read or that breaks the rules, though it's only tested that the command then stops.
- A log with fewer records than its count isn't opened for writing. Counting them is only tested.

Ids, names, amounts and dates are checked whenever they're read, from the command line, a file or the journal.

## What's only tested
- Recovery is tested with a simulated kill, power loss or disk failure at each file operation, and with real
  kills. The register keeps every change that was acknowledged or that a report has shown.
- Damage is tested by cutting each file at every byte, and by removing it.
- The example and the backup command are run just as they're printed above, the backup with a fault at each step.
- Tests alone cover commands that overlap, the registers of earlier versions, and the completeness of `history`.
- They also cover the order in which rows are taken, which rows `dismiss` closes, and which reason a refusal gives.
- Reading the command line, the CSV files and today's date is only tested, and so is all that's printed.

## Working on it
src/rules has the rules, and does no input or output. Start there with `Register.apply`. src/journal keeps the
changes on disk, and src/command has the commands. src/scenes tests the whole program, with a file for each
subject, and the scripts in test/ try the built one. NOTES.md has the smaller rules. Before a change lands,
`stet prove --thorough` and `stet test --thorough --scripts` have to pass.
