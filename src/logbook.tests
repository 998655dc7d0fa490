import system { FakeStdout }

test "once an entry is lost nothing more is done, even by a task that wasn't canceled"
    with Stdout = FakeStdout.new(), LogPermit = Semaphore(1), Logbook = Condition(has_times: true) {
  log("first")
  Stdout.write_unbuffered.answer_next(each(:failed(:full), :torn(1), :canceled))
  expect log("second") fails LogLost {}
  expect record(() => panic("acted after the log was lost")) fails LogLost {}
  expect Stdout.out.utf8_lossy().lines().map(line => line.cut(' ').1) == ["first"]
}
