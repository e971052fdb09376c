# Mandate Register Journal

`mandates` keeps a register of direct-debit mandates in a crash-safe journal. A mandate lapses after
36 months without a settled collection, and one that's returned doesn't count.

## Using it
Build it with `stet build`, and put tmp/main on your PATH as `mandates`. The register is in the
folder `data`, or the one that `--data DIR` names. `mandates --help` lists the commands.

Staff record one change at a time. `--on` says when it happened, and is today if it's left out.

    mandates init
    mandates register M1 --debtor 'Ann Lee' --account DE89370400440532013000 \
      --creditor-ref GYM-1 --signed 2026-01-31
    mandates amend M1 --account DE02120300000000202051 --on 2026-03-01
    mandates submit M1 C1 12.50 --on 2026-04-01
    mandates settle M1 C1 --on 2026-04-03
    mandates return M1 C1 --on 2026-04-20
    mandates due --days 1000
    mandates cancel M1
    mandates history M1

`import` and `batch` read a CSV file, or standard input for `-`, and record all of it or none,
unless `batch` is given `--hold` (see Held rows).

    mandates import - <<END
    mandate,debtor,account,creditor_ref,signed
    M2,"Roy, Zoë",FR1420041010050500013M02606,GYM-2,2026-02-01
    END

    cat > tonight.csv <<END
    mandate,collection,event,amount,date
    M2,C1,submitted,30.00,2026-12-01
    M2,C1,settled,,2026-12-03
    M2,C1,returned,,2026-12-10
    END

**A CSV file that's cut between rows, or inside its last cell, can pass for a whole one.** 12.50 can
then be recorded as 12, and an amount can't be corrected. So check that a file has arrived in full
before you run it.

Have a scheduler run this each night, in this order, so that the day's settlements count:

    mandates batch --hold tonight.csv && mandates retry && mandates lapse

Each prints a line for each mandate that it ends, such as `M2 lapsed on 2023-01-31`, so read the output
of all three. `batch` and `retry` end a mandate whose collection settles on or after its lapse date,
unless that collection has already been returned. They give the lapse date from just before that
settlement, in the order in which they take the rows. A second run doesn't list them again, so if the
first was cut short or lost its output, only `history` shows them.

After a crash, run the same command or file again. What's already recorded isn't recorded twice.
An amendment that a later one has replaced is refused, so that it can't bring back old details.
So is a registration whose details have been amended since.
The journal's files can be read only by the user who ran `init`.

| Exit code | Meaning |
|-|-|
| 0 | Done, and any change is on disk, as is any row that was held |
| 1 | Refused by the rules, so nothing was recorded |
| 2 | A bad command line or file, or no register in that folder |
| 3 | The journal is damaged or the disk failed. The message says whether the change may be in it |
| 4 | Done, but the output was lost |

Every run replays the whole journal. With 10,000 mandates and ten years of monthly collections, that
takes about a second and about 700 MB of memory. With every one of those rows held, it's about 1.2 GB,
and the run that holds them takes 3 seconds and 2 GB.

The code has three layers: src/rules (no input or output), src/journal and src/command. NOTES.md has
the smaller rules.

## Taking turns
Reports (`history`, `due` and `held`) run side by side and write nothing. Any other command is a change,
and has the register to itself. It waits for the reports that are already running, and later ones wait
for it. These limits remain:
- Changes that wait together go in no fixed order, and a round of reports can go between two of them. So
  under a constant stream of changes, no run's wait has a bound.
- A run that's paused, as by Ctrl-Z, while it has the register or is next in line, keeps the changes
  waiting, and the reports behind them.
- A backup, and a run of an earlier version, are kept apart from changes but don't wait in line. So backups
  or such reports that keep overlapping can still keep a change waiting.
- Don't run `mandates` on a register while you hold its lock with `flock`. Even a report would then wait
  forever, behind any change that's waiting for you.

## Taking on an old mandate
Give `import` the optional column `last_collected`, with the day on which the mandate's last collection
settled. It counts as a settled collection on that day, however long after signing, so this mandate
lapses on 2029-11-03 and not on 2018-03-01:

    mandates import - <<END
    mandate,debtor,account,creditor_ref,signed,last_collected
    M3,Cy Poe,DE75512108001245126199,GYM-3,2015-03-01,2026-11-03
    END

If a mandate is already registered, run its row again with the date filled in, and with its details as
they now stand. A row counts as `recorded` if it registers a mandate or gives it the date. An empty
cell changes nothing. The date can be from the day of signing to today, and `history` shows it as
`last collected, as imported`. A mandate gets one such date, which can't be corrected.

**Give the date before the next nightly run.** A mandate that's already marked as lapsed, or is
cancelled, is given the date and counted as `recorded`, but stays ended and takes no collection. So after
an import, check that `mandates due --days 0` lists only mandates that should lapse. Then `mandates retry`
records any collections that were held for lack of the date.

A file without `last_collected` is refused, with exit code 2, if it has a column that `import` doesn't
know, since that may be a misspelling. A file that has `last_collected` may have any other columns.

**The date doesn't count if that collection was returned.** That's so once the mandate has a returned
collection that settled on that very day, in whichever order the import, the settlement and the return
are recorded. Only the day is compared. So the date still counts if the settlement is a day off, or
isn't recorded at all, and it stops counting for the return of another collection of the same day.

**Record an earlier good collection first,** with `submit` and `settle`, before the last of those three
is recorded. Otherwise the lapse date can go back to 36 months after signing. A collection that's dated
from then on is refused, and the mandate may lapse that night.

An earlier version counted the date even then. Its register keeps every change and each mandate's status,
even a collection that the wrong date let in, and takes the corrected lapse date, which `history` shows
on every line. So record those earlier collections before you upgrade, and check `mandates due --days 0`
before the next nightly run.

## Held rows
With `--hold`, `batch` records the rows that the rules accept, holds those that they refuse, and exits
with 0. A crash keeps all of the run or none, and a malformed file holds nothing. Each held row has a
number, which it keeps if the same row is refused again:

    H1 held: M9: there's no such mandate
    5 recorded, 0 already recorded, 1 held, 0 dismissed

A row waits until it's dismissed, or until any command records the same change. It's in `history` only
once it's recorded.

    mandates held        # the waiting rows as CSV, each with the reason for which it was first held
    mandates held --all  # every row that was ever held, and when and how it was closed
    mandates retry       # records the waiting rows that now pass
    mandates dismiss H1 H2 --reason 'the bank sent them twice'

`retry` tries each row once: by date, a day's submissions first, and then by number. `dismiss` closes all
of its rows or none. `batch --hold` passes over a dismissed row from then on, but staff can still
record that change without `--hold`.

**A held settlement may be what keeps a mandate alive.** While one that's dated before the lapse date is
waiting, nothing marks the mandate as lapsed. `lapse` prints `M1 waits for H3` each night until that row
is recorded or dismissed, and a settlement that would end the mandate is refused. The lapse date doesn't
move, so the mandate takes no collection that's dated from then on.

**A collection id that's used twice needs staff.** The second submission is held. So is any settlement or
return with that id that's dated on or after it, since it could belong to either collection:

    H1 held: M1: that collection was already submitted, with another date or amount
    H2 held: M1: another submission has that id

Dismissing the submission doesn't release those rows. Find out which collection each belongs to.
- If it's the new one, record that collection under an unused id, with `submit` and then `settle` or
  `return`. Only then dismiss the held rows, since a waiting settlement may be holding off the lapse.
- If it's the old one, record the row with `settle`, `return`, or `batch` without `--hold`. Those don't
  make this check.

A row that's taken before the second submission isn't caught, and goes on the old collection for good.
That's one in an earlier file, or one of the same day that's higher up in the same file.

## Backups and damage
The changes are in journal.0 and journal.1, and journal.count says how many records they have to
hold. If any one file is cut short, emptied or missing, the register either opens with every
acknowledged change, or every command exits with 3, says that the journal is incomplete or damaged,
and leaves the files alone. A crash or a power loss never causes that. A register from an earlier
version is protected from its next recorded change on, and that version can't open it any more.
Nor can any other earlier version, once this one has recorded, held or dismissed anything.

**A complete older copy of the whole folder can't be told from a current one.** After you restore a
backup, record what has happened since before `lapse` runs, or it may end mandates that are live.

To take a safe copy, hold the folder's lock so that no command writes meanwhile, and copy all of it
to a new folder. Give the copy its real name only once it's complete and opens:

    copy=$(mktemp -d backup.partial.XXXXXX) &&
      flock --shared data/ cp -RLp data/. "$copy" && sync "$copy"/* "$copy" &&
      mandates --data "$copy" due > /dev/null &&
      mv -T "$copy" "backup-$(date +%F-%H%M%S)-${copy##*.}" && sync .

Each run makes a folder of its own, such as `backup-2027-01-07-230000-x7Kq2b`, even if `data` is a link.
It has every change that was acknowledged before the run began, or else the command fails. A run that
fails or is interrupted may leave a `backup.partial.*` folder. That's no backup, and is in no later
run's way, so delete it when none is running. The command needs `flock` and GNU coreutils.

Restore the whole folder too, and never mix the files of two copies. A copy that has no journal.count
is refused, unless its log was also cut before the first change that this version recorded. If only
the count is lost, and you're sure that the log is whole, `echo 0 > data/journal.count` accepts the
log as it stands.

## What's proved
The proofs start once a command or a file has been read, and take today's date as given. They stop at
the library that writes the log, so recovery from a crash is tested and not proved.

These hold for the register, whatever new changes it's given. Amendments that an earlier version
recorded twice or out of order are still read as they were written. So is what it accepted because of a
returned `last_collected`.
- A mandate's lapse date is 36 calendar months after its latest settled collection that hasn't been
  returned, or after signing if there's none, with the day clamped to the end of the month. An
  imported last collection counts as one that settled, unless a returned collection settled that day.
- Nothing but a settlement or an imported last collection makes that date later. A return that's
  accepted is kept for good, and the return of a collection that never settled doesn't move the date
  at all.
- A mandate has a `last_collected` only if it was given one. That date is never before signing and is
  never replaced, and it neither ends a mandate nor brings one back.
- A collection's settlement and return are accepted in either order. A settlement that's recorded after
  the return never changes the status, and never makes the lapse date later. It can make it earlier only
  if it's on the day of the imported last collection.
- A lapsed or cancelled mandate stays so, and gains no submitted collection. Nor does a mandate gain
  one that's dated on or after its lapse date, even if it hasn't been marked yet.
- No mandate is marked as lapsed before its lapse date, and no change is dated in the future. Only a
  cancellation cancels a mandate.
- A registration keeps the details given. An amendment sets those that it names and no others, and
  no other change touches them. It never changes a detail that was given with a later date.
- A collection's amount and dates are never overwritten. A submission, a settlement or a return
  touches only the collection that it names, and no change touches another mandate.
- A change is accepted exactly when the rules allow it, so a valid one is never refused. The
  conditions are written out in src/rules/effects.stet.
- A change that's refused or repeated changes nothing. Once a change has been accepted, the same one
  with the same date is a repeat or is refused, whatever has happened in between.
- The search behind `due` and `lapse` finds exactly the active mandates that lapse by a given day.
- No mandate is marked as lapsed while a settlement dated before its lapse date is waiting. If several
  are, the one with the lowest number is found.
- Holding or dismissing a row changes no mandate. A held row is never removed, and keeps its number and
  its first reason. Once it's recorded or dismissed it stays so, and a dismissal keeps its first note.
- A row isn't left waiting once its change is in the register, and isn't called recorded before then.
  No other change closes it.

These hold for the journal. A command *commits* by writing all that it did to the log as one record.
- Unless it's empty, a commit succeeds only after the log has accepted that record and journal.count has
  then been saved. Nothing else adds to the log.
- Replaying the record, on the register that the command began with, gives exactly the register that
  the command ended with.
- The replay rejects a record that can't be read or that breaks the rules. That the command then stops
  is only tested.
- A log with fewer records than its count, or whose count is damaged, fails its check and isn't opened
  for writing. Counting the records, and reading and writing journal.count, are only tested.

These hold for the commands:
- A command that records, retries, dismisses or marks anything succeeds only after a commit.
- A change to one mandate is in the register after its commit, and so is every row that was read from a
  file. With `--hold`, every row is recorded, waiting or dismissed.
- For `import`, that covers each row's id, signing date and `last_collected`. It isn't proved that the
  row's name, account and reference are stored, or compared with those already registered.
- An import's row is new exactly when the register lacked its mandate or its `last_collected`. It gives
  that date to no other mandate, and an empty cell gives none.
- `batch --hold` and `retry` record a row exactly when it's new, it isn't dismissed, the rules accept it,
  and it can't belong to a held submission with a reused id. Any other row changes no mandate. Telling a
  dismissed row from a waiting one is only tested.
- Once a reused id's submission is held, neither of them gives the old collection a settlement or a
  return that's dated on or after that submission.
- `dismiss` commits nothing if one of its rows is refused.
- `lapse` marks every active mandate whose lapse date has come and that isn't waiting for a settlement,
  and touches no other.
- The list of ended mandates that `batch` or `retry` makes has exactly those that became lapsed in that
  run. The order and the dates that are printed are only tested.

## What's checked at run time
- Ids, names, amounts and dates are checked whenever they're read from a command line, a file or the
  journal.
- Each run puts the journal's changes through the rules again, and stops with exit code 3 if one fails.

## What's only tested
- Recovery: after a kill, a power loss or a failing disk, the register is a prefix of the changes, with
  every acknowledged one. That's tested by simulating a fault at each file operation, and by real kills.
- That a file that's cut at any byte, emptied or missing gives the whole register or a refusal that
  changes no file, and that a crash never causes that refusal.
- The backup command, just as it's printed above, with an error, a failed write or a kill at each step.
- That a power loss takes back nothing that `history` or `due` has shown, even just after a crash.
- That a run begins from all of the journal's records, and that an earlier version's journal replays.
- Runs that overlap and how long a change waits, reporting a damaged journal, and whether a disk
  failure's message is right about what may have been recorded.
- That the history has every change that was acknowledged, once and in order.
- Which reason a refusal gives.
- That `batch` takes a file's rows in order of date, so that a settlement in time counts before a late one.
- That `retry` takes each waiting row once and in order, and that `dismiss` closes just the rows named.
- Reading the command line, the CSV files and today's date, and all that's printed, including the counts.
