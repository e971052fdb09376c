#!/bin/sh
# Runs the backup command just as README.md prints it.
set -eu
backup=$(sed -n '/^## Backups and damage/,/^## /s/^    //p' "$(dirname "$0")/../README.md")
top=$PWD
mkdir bin
printf '#!/bin/sh\nexec "$PROGRAM" "$@"\n' > bin/mandates
chmod +x bin/mandates
PATH=$top/bin:$PATH

fail() { echo "$scene: $1"; exit 1; }

# Goes to a folder of its own, with a new register.
begin() {
  scene=$1
  cd "$(mktemp -d "$top/scene.XXXXXX")"
  mandates init > out 2>&1
  mandates register M1 --debtor Ann --account DE01 --creditor-ref GYM --signed 2020-01-31 > out 2>&1
  changes=0
  : > sums
}

change() {
  changes=$((changes + 1))
  mandates submit M1 C$changes 5 --on 2020-02-01 > out 2>&1
}

# Checks that the earlier backups are as they were, and that any new one is a separate copy with every
# change. Leaves the number of new ones in $added.
check_backups() {
  [ ! -s sums ] || sha256sum --quiet -c sums || fail 'an earlier backup was changed'
  added=0
  for copy in backup-*; do
    [ -e "$copy" ] || continue
    [ "$(ls -A "$copy")" = "$(ls -A data/)" ] || fail "$copy doesn't have the register's files"
    if grep -qF " $copy/" sums; then continue; fi
    [ -z "$(find "$copy" -type l -o -type f -links +1)" ] || fail "$copy isn't a separate copy"
    [ "$(mandates --data "$copy" history M1)" = "$(mandates history M1)" ] || fail "$copy lacks a change"
    sha256sum "$copy"/* >> sums
    added=$((added + 1))
  done
}

expect_backup() {
  sh -c "$backup" || fail 'the backup failed'
  check_backups
  [ $added = 1 ] || fail "it succeeded, and left $added new backups"
}

begin 'data is a link'
mv data real
ln -s real data
expect_backup

begin 'two backups on one day'
expect_backup
change
expect_backup

begin 'a backup that was stopped as it synced'
mkdir stopping
printf '#!/bin/sh\nexit 130\n' > stopping/sync
chmod +x stopping/sync
if PATH=$PWD/stopping:$PATH sh -c "$backup"; then fail 'it succeeded without a sync'; fi
change
expect_backup

# Each program that a backup might run is wrapped, so that call number $FAULT_AT can meet $FAULT.
mkdir "$top/faulty"
for tool in mktemp mkdir flock cp tar sync mandates date mv rm; do
  cat > "$top/faulty/$tool" <<END
#!/bin/sh
echo $tool >> calls
if [ \$(wc -l < calls) != \$FAULT_AT ]; then exec $(command -v $tool) "\$@"; fi
touch met
case \$FAULT in
  error) exit 1 ;;
  full) ulimit -f 1; trap '' XFSZ; exec $(command -v $tool) "\$@" ;;
  kill) $(command -v $tool) "\$@"; kill -9 \$BACKUP_PID; exit 1 ;;
esac
END
  chmod +x "$top/faulty/$tool"
done

for fault in error full kill; do
  begin "a fault of the kind $fault"
  for at in $(seq 30); do
    scene="$fault at call $at"
    change
    rm -f calls met
    code=0
    FAULT=$fault FAULT_AT=$at PATH=$top/faulty:$PATH \
      sh -c "export BACKUP_PID=\$\$; $backup" > out 2>&1 || code=$?
    check_backups
    [ $code != 0 ] || [ $added = 1 ] || fail "it succeeded, and left $added new backups"
    change
    expect_backup
    [ -e met ] || break
  done
done

begin 'a register that is damaged, empty or missing'
expect_backup
mv data whole
for setup in 'cp -a whole data; : > data/journal.0' 'mkdir data' 'ln -s nowhere data' true; do
  sh -c "$setup"
  if sh -c "$backup" > out 2>&1; then fail "it succeeded after: $setup"; fi
  rm -rf data
done
mv whole data
check_backups
[ $added = 0 ] || fail 'a backup that failed was kept'

begin 'backups at the same time'
sh -c "$backup" &
other=$!
sh -c "$backup" && wait $other || fail 'one of them failed'
check_backups
[ $added = 2 ] || fail "two left $added new backups"

begin 'a change during the copy'
mkdir watching
cat > watching/cp <<END
#!/bin/sh
flock --nonblock data/ true || touch was_locked
exec $(command -v cp) "\$@"
END
chmod +x watching/cp
PATH=$PWD/watching:$PATH sh -c "$backup"
[ -e was_locked ] || fail 'nothing kept it out'
