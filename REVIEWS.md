# Reviews

## 2027-01-07, at d7bb091
I found no bug in the program's rules or its journal. There are two in README.md's command for taking a
safe copy, and each gives a bad backup with exit code 0.

### What I tried
- 700 drawn sequences of `import`, `batch`, `batch --hold`, `retry`, `dismiss`, `cancel` and `lapse`, on
  dates around a lapse, a leap day and today, against a model written outside the project. All agreed.
- Each of the journal's files missing, zeroed, doubled, and cut or flipped at each byte in use, before
  and after a recovery. A kill, a disk error and a full disk at each file call of a `settle`, and again
  during the recovery. The register was always whole or refused. I didn't try a real power loss.
- Six writers at once with readers among them, a folder that's replaced in use, links, one register inside
  another, closed and full outputs, and `held` piped into `batch`.
- Odd amounts, dates, names, time zones and CSV headers.
- 30,000 mandates and 7.56 million rows: `batch` took 11 s, and each later command about 6 s.

### Bugs
Both are in this command, under "Backups and damage":

    flock --shared data cp -a data backup.partial && sync &&
      mandates --data backup.partial due > /dev/null && mv backup.partial "backup-$(date +%F)"

**1. If `data` is a link, the backup copies nothing.**
- Input: `mandates init; mv data real; ln -s real data`, as when the register is kept on another disk.
  Register M1, which works, and run the command. Then damage the register: `: > real/journal.0`.
- Right answer: a backup that still has M1, or a failure. README.md calls this a safe copy.
- What happened: the command exited 0, and `backup-2027-01-07` was only a link to `real`. After the
  damage, `mandates --data backup-2027-01-07 history M1` exited 3. No copy of the register was left.

**2. After an interrupted backup, the next one passes off the old register as today's.**
- Input: register M1 with `--signed 2023-12-01`, and `submit M1 C1 5 --on 2026-11-01`. Run the command as
  far as its `cp`, as if it were stopped during `sync`. Then `settle M1 C1 --on 2026-11-03`, and run the
  whole command.
- Right answer: a backup with the settlement, in which M1's lapse date is 2029-11-03, or a failure. The
  settlement was acknowledged before this backup began, and a complete older copy is the one kind of
  loss that the program can't detect.
- What happened: the command exited 0, and `backup-2027-01-07` opened without the settlement. `lapse` on
  it printed `M1 lapsed on 2026-12-01`, which ends a live mandate for good. The new copy was a level
  down, in `backup-2027-01-07/data`.
- A second backup on the same day does the same: it exits 0, the backup still opens as the first, and the
  new copy is in `backup-2027-01-07/backup.partial`. If the interrupted copy was incomplete, each
  later backup exits 3 and says that the journal is damaged, though the register is fine.

### For the owner to decide
I saw each of these. They look deliberate, or follow from a limit that README.md or NOTES.md names, but
could hurt a user. The worst are first.
1. **The ticket's own mandate isn't rescued, and nothing says so.** Import one signed on 2015-03-01, run
   `lapse`, and import it again with `last_collected` 2026-11-03. That prints `1 recorded`, and README.md's
   check, `due --days 0`, lists nothing. But it stays lapsed, and `retry` still refuses its December
   collection. Should it come back (the open question in NOTES.md), or `import` at least name it?
2. **A slip in `last_collected` ends a live mandate that night.** A header of `Last_Collected`, or one with
   a space after the comma, is ignored, and so is a last cell that was cut off. `import` prints `1 recorded`,
   and `lapse` then prints `M1 lapsed on 2018-03-01`. A date that's mistyped as 2016-11-03 for 2026-11-03
   can't be corrected, even before `lapse` runs. A cut amount is also kept for good, as 12 for 12.50.
3. **An imported last collection still counts after it's returned.** Import 2026-11-03, and record that
   same collection as submitted, settled that day and returned on 2026-11-20. The lapse date stays at
   2029-11-03, though SPEC.md says that a returned collection never moves it.
4. **A held return doesn't stop its collection from saving a mandate.** M1's lapse date is 2026-12-01. C1's
   return on 2026-11-25 comes first, and is held. The next file settles C1 on 2026-11-22, and submits and
   settles C2 on 2026-12-10 and 2026-12-12. After `retry` and `lapse`, M1 is active until 2029-12-12. With
   all five rows in one file, C2 is refused. NOTES.md allows this gap for a return that's recorded late,
   but here the bank reported it first.
5. **An amendment that's run again on a later day, without `--on`, brings back the old account.** Amend to
   B and then to C. Running the first again that day is refused, but the next day it's recorded.
   README.md says to run the same command again after a crash, and only NOTES.md says to add `--on`.
6. **A settlement that's reported a day late loses the mandate.** With a lapse date of 2027-01-07, submit on
   2027-01-04, run `lapse`, and then record a settlement on 2027-01-06. The mandate stays lapsed.
7. **A mandate that a file ended is named only once.** If `batch` loses its output, then neither a second
   run, `lapse` nor `due` names the mandate, so nobody writes to that customer.
8. **Restoring a backup during a command can spoil the restored copy.** I paused a `cancel` just after it
   wrote to the log, and swapped the folder. It printed `recorded`, the change went to the old folder, and
   the restored one was then refused: `it has only 1 of its 2 records`. README.md doesn't say to stop the
   commands, or to hold the lock, for a restore.

### What's called proved
In a scratch copy I made four slips, and `stet prove` passed with all of them. The committed program has
none of them, and README.md is corrected to say that these parts aren't proved.
- `import` counts a row with no `last_collected` as already recorded if its id and signing date match,
  even with another account. **`stet test` misses this one too**, so it needs a test or a claim.
- A waiting row is taken for a dismissed one, so `retry` records nothing. The tests catch it.
- A run carries on past a journal record that the replay rejected. The tests catch it.
- `batch` takes its rows in the file's order, and not by date. The tests catch it.

## 2027-01-07, second review, at 9f959b0
I looked where the review above didn't, and found one bug: reports can keep a change waiting for minutes.
The code hasn't changed since that review, and its two bugs are still in README.md.

### What I tried
- Readers that keep overlapping while a change waits, which gave the bug.
- 960 made-up disk states after a power loss, with a drawn part of an import's 512-byte or 4 KB blocks
  written. Each opened with all of the file or none, and took the file again. I didn't cut real power.
- A kill, a disk error, a full disk and an interrupted call at the opens, reads, writes, syncs and renames
  of `init`, `import`, `batch --hold`, `retry`, `dismiss` and `lapse`, in 2,692 runs with thousands of rows.
  Each kept all or none, and running it again finished the job. A limit on file size is refused cleanly.
- Registers written by builds of 2e553db, 1dc6648, 0743197 and 0df23d8. Each shows the same history today.
  Once a register has an imported date and a held row, those builds leave its files alone.
- Four signals during a half-read file and during a wait for the lock, input that stalls for 75 s, named
  pipes, empty or repeated options, and names in other scripts.
- 220,000 held rows, 50,000 dismissed at once, and 20,000 returns on one mandate. None took over 4 s.
- Reused collection ids, and dismissed or late rows, through the nightly run.

### Bugs
**1. Reports that overlap keep a cancellation or the nightly run waiting for minutes.**
- Input: README.md's register of 10,000 mandates and ten years of monthly collections. Start three loops
  that each run `mandates history`, 0.3 s apart, as an export for an auditor might. Then run `cancel` or
  `lapse`.
- Right answer: it's done in a few seconds, after the reports that were already running. README.md says
  "Runs that overlap take turns", and each of these commands takes about a second alone.
- What happened: in five tries it took 89, 92, 105, 119 and 130 s, while reports that began later went
  ahead. The last two ended only when I stopped the loops. With 3,000 mandates, and four loops that
  printed each history once, a `cancel` waited for the whole export, which took 56 s. After 10 s it prints
  `waiting for the lock on data/: end the run that has it`, with advice about WASI. No change was lost.
- It depends on timing. With two loops the wait was 16 s, and once, with four that began together, 3 s.

### For the owner to decide
I saw each of these. They follow from a ticket or from NOTES.md, but could hurt a user. The worst are first.
1. **With `--hold`, a reused collection id can end a live mandate that night.** Ids have to be unique within
   a mandate, so the new submission is held. But its settlement or return is recorded against the *old*
   collection, and can't be undone. Without `--hold`, the file is refused. Should those rows be held too?
   - M1 was signed on 2023-06-01, and its collection DEC settled on 2024-12-03, so it lapses on 2027-12-03.
     A file submits another DEC on 2026-12-01, and returns it on 2026-12-04. The 2024 collection is marked
     as returned, and the nightly run prints `M1 lapsed on 2026-06-01`.
   - M1's lapse date is 2026-12-20. C1 is returned on 2026-11-05, presented again under the same id on
     2026-11-16, and settles on 2026-11-18. That settlement is recorded and doesn't count, and M1 lapses.
   - C1, for 10.00, never settled. Another C1, for 250.00, does. `history` shows the 10.00 as settled.
2. **A dismissed return lets its collection keep a mandate alive.** C1's return on 2026-11-25 comes first, is
   held as an unknown collection, and is dismissed. The next file has C1's submission, its settlement on
   2026-11-22 and that return. It prints `2 recorded, 0 already recorded, 0 held, 1 dismissed`, without naming
   the row, and the lapse date moves from 2026-12-01 to 2029-11-22.
3. **Money that was collected before a cancellation can't be put in the history.** Record a cancellation
   dated 2027-01-06. Then run a file with a submission on 2027-01-04 and its settlement on 2027-01-05. Both
   rows are held and can never pass, so `history` shows an auditor no such collection.
4. **A mistyped year on a held settlement doesn't hold off the lapse.** M1's lapse date is 2027-01-08, and C1's
   settlement is dated 2207-01-06 for 2027-01-06. The row is held as in the future, and on the 8th `lapse`
   ends M1 while it's still waiting.
5. **One user's time zone can end mandates a day early.** On 2027-01-07, `TZ=Pacific/Kiritimati mandates lapse`
   printed `M1 lapsed on 2027-01-08`, so that day's settlements could no longer save it. The register has no
   time zone of its own.
6. **A late amendment can be called recorded when the history disagrees.** The account goes from A to B on
   2026-03-01, and to C on 2026-06-01. `amend --account C --on 2026-02-01` prints `already recorded`, though
   `history` still shows A on that day. Another detail with a date before 2026-06-01 is refused.
7. **`held` passes a file's formulas on to a spreadsheet.** Ids such as `=1+1` and `@SUM(1)` are held, and are
   printed as they are in the CSV. The ticket for held rows fixes the quoting, so this would be a new rule.
