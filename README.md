# Mandate Register Journal

`mandates` keeps a register of direct-debit mandates in a crash-safe journal. A mandate lapses after
36 months without a settled collection, and one that's returned doesn't count.

## Using it
Build it with `stet build`, and put tmp/main on your PATH as `mandates`. The register is in the
folder `data`, or the one that `--data DIR` names. `mandates --help` lists the commands.

Staff record one change at a time. `--on` says when it happened, and is today if it's left out.

    mandates init
    mandates register M1 --debtor 'Ann Lee' --account DE89370400440532013000 \
      --creditor-ref GYM-1 --signed 2026-01-31
    mandates amend M1 --account DE02120300000000202051 --on 2026-03-01
    mandates submit M1 C1 12.50 --on 2026-04-01
    mandates settle M1 C1 --on 2026-04-03
    mandates return M1 C1 --on 2026-04-20
    mandates due --days 1000
    mandates cancel M1
    mandates history M1

`import` and `batch` read a CSV file, or standard input for `-`, and record all of it or none.

    mandates import - <<END
    mandate,debtor,account,creditor_ref,signed
    M2,"Roy, Zoë",FR1420041010050500013M02606,GYM-2,2026-02-01
    END

    cat > tonight.csv <<END
    mandate,collection,event,amount,date
    M2,C1,submitted,30.00,2026-12-01
    M2,C1,settled,,2026-12-03
    M2,C1,returned,,2026-12-10
    END

**A CSV file that's cut between rows, or inside its last cell, can pass for a whole one.** 12.50 can
then be recorded as 12, and an amount can't be corrected. So check that a file has arrived in full
before you run it.

Have a scheduler run this each night, in this order, so that the day's settlements count:

    mandates batch tonight.csv && mandates lapse

Both print a line for each mandate that they end, such as `M2 lapsed on 2023-01-31`, so read the output
of both. `batch` ends a mandate whose collection settles on or after its lapse date, unless that
collection has already been returned. It gives the lapse date from just before that settlement, in the
order in which it takes the rows. A second run doesn't list them again, so if the first was cut short
or lost its output, only `history` shows them.

After a crash, run the same command or file again. What's already recorded isn't recorded twice.
An amendment that a later one has replaced is refused, so that it can't bring back old details.
So is a registration whose details have been amended since.
Runs that overlap take turns. The journal's files can be read only by the user who ran `init`.

| Exit code | Meaning |
|-|-|
| 0 | Done, and any change is on disk |
| 1 | Refused by the rules, so nothing was recorded |
| 2 | A bad command line or file, or no register in that folder |
| 3 | The journal is damaged or the disk failed. The message says whether the change may be in it |
| 4 | Done, but the output was lost |

Every run replays the whole journal. With 10,000 mandates and ten years of monthly collections, that
takes about a second and about 700 MB of memory.

The code has three layers: src/rules (no input or output), src/journal and src/command. NOTES.md has
the smaller rules.

## Backups and damage
The changes are in journal.0 and journal.1, and journal.count says how many records they have to
hold. If any one file is cut short, emptied or missing, the register either opens with every
acknowledged change, or every command exits with 3, says that the journal is incomplete or damaged,
and leaves the files alone. A crash or a power loss never causes that. A register from an earlier
version is protected from its next recorded change on, and that version can't open it any more.

**A complete older copy of the whole folder can't be told from a current one.** After you restore a
backup, record what has happened since before `lapse` runs, or it may end mandates that are live.

To take a safe copy, hold the folder's lock so that no command writes meanwhile, and copy all of it
to a new folder. Give the copy its real name only once it's complete and opens:

    flock --shared data cp -a data backup.partial && sync &&
      mandates --data backup.partial due > /dev/null && mv backup.partial "backup-$(date +%F)"

Restore the whole folder too, and never mix the files of two copies. A copy that has no journal.count
is refused, unless its log was also cut before the first change that this version recorded. If only
the count is lost, and you're sure that the log is whole, `echo 0 > data/journal.count` accepts the
log as it stands.

## What's proved
These hold for the register, whatever changes it's given:
- A mandate's lapse date is 36 calendar months after its latest settled collection that hasn't been
  returned, or after signing if there's none, with the day clamped to the end of the month.
- Nothing but a settlement makes that date later. A return that's accepted is kept for good, and the
  return of a collection that never settled doesn't move the date at all.
- A collection's settlement and return are accepted in either order. A settlement that's recorded after
  the return changes neither the lapse date nor the status.
- A lapsed or cancelled mandate stays so, and gains no collection. Nor does a mandate gain one that's
  dated on or after its lapse date, even if it hasn't been marked yet.
- No mandate is marked as lapsed before its lapse date, and no change is dated in the future. Only a
  cancellation cancels a mandate.
- A registration keeps the details given. An amendment sets those that it names and no others, and
  no other change touches them. It never changes a detail that was given with a later date.
- A collection's amount and dates are never overwritten. A submission, a settlement or a return
  touches only the collection that it names, and no change touches another mandate.
- A change is accepted exactly when the rules allow it, so a valid one is never refused. The
  conditions are written out in src/rules/effects.stet.
- A change that's refused or repeated changes nothing. Once a change has been accepted, the same one
  with the same date is a repeat or is refused, whatever has happened in between.
- The search behind `due` and `lapse` finds exactly the active mandates that lapse by a given day.

These hold for the journal and the commands:
- A batch's commit succeeds only after the log has accepted its changes as one record. Nothing else
  appends to the log.
- A commit that has changes also saves the count before it succeeds, and only after the log has
  accepted the record.
- A log in which fewer records were found than its count says, or whose count is damaged, is never
  passed as good or opened for writing. Counting the records, and the count's file, are only tested.
- Replaying a batch's record, on the register that the batch began with, succeeds and gives the very
  register that the batch showed. A record that can't be decoded or applied is never passed as good.
- A command that records a change or a file succeeds only after a commit, which leaves that change, or
  every row that was read from the file, in the register.
- `lapse` marks every active mandate whose lapse date has come, touches no other, and succeeds only
  after a commit.
- The list that `batch` is given to print has exactly the mandates that became lapsed in that run. A
  row that ends one notes the lapse date from just before it. The order of the list is only tested.

The proofs start from a change that has been parsed and a date that's taken as today. They stop at
the log library, and don't say that it keeps its records, or hands them back in order.

## What's checked at run time
- Ids, names, amounts and dates are checked whenever they're read from a command line, a file or the
  journal.
- Each run puts the journal's changes through the rules again, and stops with exit code 3 if one fails.

## What's only tested
- Recovery: after a kill, a power loss or a failing disk, the register is a prefix of the changes, with
  every acknowledged one. That's tested by simulating a fault at each file operation, and by real kills.
- That a file that's cut at any byte, emptied or missing gives the whole register or a refusal that
  changes no file, and that a crash never causes that refusal.
- That a power loss takes back nothing that `history` or `due` has shown, even just after a crash.
- That a run begins from all of the journal's records, and that an earlier version's journal replays.
- Runs that overlap, reporting a damaged journal, and whether a disk failure's message is right about
  what may have been recorded.
- That the history has every change that was acknowledged, once and in order.
- Which reason a refusal gives.
- Reading the command line, the CSV files and today's date, and all that's printed.
