import system { FakeLog, FakeStdout }

test "the hospital gets its supply back once the school has moved" {
  var stdout = FakeStdout.new()
  code = with Console = edit stdout, Log = FakeLog.new() { main() }
  expect code == 0
  expect stdout.out.utf8_lossy() == """
    1. open north breaker
    2. open hospital switch
    3. open farm switch
    4. open school switch
    5. close school tie
    6. close hospital tie

    east breaker: 550 of 600
    south breaker: 470 of 500
    hospital tie: 350 of 500
    school tie: 250 of 300

    unserved: mill
    unserved: farms

    """
}
