// Commands that run at the same time.
import server/scenarios { check_concurrent }
import ./samples {
  held_and_histories, histories, with_dated_files, with_held_rows, with_two_mandates,
}

with scenarios

test "two commands at once act as if one ran after the other" {
  set_time_limit(120s)
  commands = [
    "history M1",
    "init",
    "amend M1 --account DE02",
    "cancel M1",
    "batch night.csv",
    "lapse",
  ]
  first = each(commands)
  second = each(commands)
  with_two_mandates(() => check_concurrent(first, second, reads: histories))
}

test "two commands at once never share a number, close a row twice or end a mandate that waits" {
  set_time_limit(120s)
  (first, second) = each(
    ("batch --hold mixed.csv", "batch --hold refused.csv"),
    ("batch --hold mixed.csv", "batch --hold mixed.csv"),
    ("batch --hold mixed.csv", "retry"),
    ("batch --hold mixed.csv", "held"),
    ("retry", "dismiss H1 H2 --reason x"),
    ("dismiss H1 H2 --reason x", "retry"),
    ("lapse", "dismiss H1 H2 --reason x"),
    ("retry", "lapse"),
  )
  with_held_rows(() => check_concurrent(first, second, reads: held_and_histories))
}

test "two commands at once never give a mandate two last collections, or bring one back" {
  set_time_limit(120s)
  (first, second) = each(
    ("import dated.csv", "import dated.csv"),
    ("import dated.csv", "import other.csv"),
    ("import dated.csv", "lapse"),
    ("lapse", "import dated.csv"),
  )
  with_dated_files(() => check_concurrent(first, second, reads: histories))
}
