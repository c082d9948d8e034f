import system { FakeLog, FakeStdout }

test "every audit finds all the money, and it prints the same each time that it's run" {
  wanted = """
    Oslo starts audit 1
    Lima starts audit 2
    audit 1: $2791 held + $209 in flight = $3000
    audit 2 is waiting for Oslo -> Lima, Oslo -> Pune, Pune -> Oslo
    audit 2: $2660 held + $340 in flight = $3000
    the bank crashes, and goes back to audit 2
      $28 is back on Oslo -> Lima
      $86 is back on Oslo -> Lima
      $39 is back on Oslo -> Lima
      $26 is back on Oslo -> Pune
      $92 is back on Oslo -> Pune
      $38 is back on Pune -> Oslo
      $15 is back on Pune -> Oslo
      $16 is back on Pune -> Lima
    Pune starts audit 1
    audit 1: $2536 held + $464 in flight = $3000
    """

  for _ in 0..2 {
    var stdout = FakeStdout.new()
    code = with Console = edit stdout, Log = FakeLog.new() { main() }
    expect code == 0 and stdout.out.utf8_lossy() == "{wanted}\n"
  }
}

test "two starts and two restores have four different run numbers" with Console = FakeStdout.new() {
  var runs = Set<Int>()
  for _ in 0..2 {
    var rng = random.new(7)
    crashed = work_until_crash(edit rng)
    resumed = resume(crashed.save(), edit rng)
    runs.extend([crashed.collector.run, resumed.collector.run])
  }

  expect runs.size == 4
}

test "two restores of one save have different run numbers" with Console = FakeStdout.new() {
  var rng = random.new(7)
  saved = work_until_crash(edit rng).save()
  first = resume(saved, edit rng)
  second = resume(saved, edit rng)
  expect first.collector.run != second.collector.run
}
