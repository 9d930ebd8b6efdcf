// These tests run the real main on a simulated machine.
import server/scenarios {
  CommandResult, HostProcess, check_concurrent, move_clock, power_loss, read_file_bytes,
  run_command, set_disk_fault, start_command, write_file,
}
import tasks
import unix { SignalKind }
import ./ledger { Books }
import ./ledger_clock { Reading, Stamp }
import ./turns { Limit, Turn }

const boot_id = "/proc/sys/kernel/random/boot_id"

// Runs the scene on a machine with the limits `second` (10 per 1s) and `minute` (25 per 1m).
fn with_limits(scene: fn()) {
  scenarios.run(
    main,
    autostart: false,
    settings: ["PACE_DIR=team"],
    files: [(boot_id, "a")],
    () => {
      expect run_command("limit second 10 1s") == CommandResult {}
      expect run_command("limit minute 25 1m") == CommandResult {}
      scene()
    },
  )
}

fn failure(exit_code: Int, message: Str) -> CommandResult {
  CommandResult { exit_code, stderr: "pace: {message}\n" }
}

test "each booking gets the next id" with scenarios {
  with_limits(() => {
    expect run_command("book second minute --cost 10") == CommandResult { stdout: "1\n" }
    expect run_command("book second") == CommandResult { stdout: "2\n" }
  })
}

test "what can't be done is refused, and changes nothing" with scenarios {
  with_limits(() => {
    _ = run_command("book minute -c 20")
    before = read_file_bytes("team/ledger")
    expect run_command("book minute second -c 11")
      == failure(3, "a cost of 11 can never fit in second, which allows 10 per 1s")
    expect run_command("book second hour") == failure(2, "there's no limit named hour")
    expect run_command("limit minute 19 1m")
      == failure(3, "the turns that count against minute wouldn't fit in 19 per 1m")
    expect read_file_bytes("team/ledger") == before
  })
}

test "a wrong command line exits with 2" with scenarios {
  with_limits(() => {
    lines = [
      "",
      "book",
      "book second -c 0",
      "book second --grace 0s",
      "limit a 0 1s",
      "limit a 1 0s",
      "limit a 1 101y",
      "limit 'a b' 1 1s",
      "limit '' 1 1s",
    ]
    for line in lines { expect run_command(line).exit_code == 2 }
  })
}

test "a damaged ledger is reported, and is left as it is" (position: u16, is_cut: Bool)
    with scenarios {
  with_limits(() => {
    _ = run_command("take minute -c 5")
    sleep(1s)
    _ = run_command("book minute -c 20")
    var contents = read_file_bytes("team/ledger") else panic("it was just saved")
    index = Int(position) % contents.size
    if is_cut { contents.truncate(index) } else { contents[index] ^= 1 }
    write_file("team/ledger", contents)
    expect run_command("book minute")
      == failure(1, "the ledger is damaged, or is from a newer version")
    expect read_file_bytes("team/ledger") == contents
  })
}

test "a ledger whose turns don't fit its limits is reported as damaged" with scenarios {
  with_limits(() => {
    request = Request { cost: 11, limits: ["second"], grace: 100 }
    books = Books {
      limits: [Limit { name: "second", amount: 10, window: 60_000 }],
      turns: [Turn { id: 1, request, at: 0, cause: none, is_taken: true }],
      next_id: 2,
    }

    stamp = Stamp { time: 0, reading: Reading { boot: "a", uptime: 0, date: 0 } }
    contents = ledger_file.encode(ledger_file.Saved { stamp, books })
    write_file("team/ledger", contents)
    expect run_command("take second")
      == failure(1, "the ledger is damaged, or is from a newer version")
    expect read_file_bytes("team/ledger") == contents
  })
}

test "a full disk lets nobody through, and loses nothing" with scenarios {
  with_limits(() => {
    _ = run_command("take minute -c 20")
    before = read_file_bytes("team/ledger")
    set_disk_fault(:full)
    expect run_command(each("take minute", "return 1", "pause 1h", "limit minute 30 1m"))
      is CommandResult { exit_code: 1, stdout: "", .. }
    set_disk_fault(:ok)
    expect read_file_bytes("team/ledger") == before
  })
}

test "two bookings at once act as if one came after the other" with scenarios {
  with_limits(() => {
    check_concurrent("book minute -c 20", "limit minute 19 1m", reads: ["book second"])
  })
}

fn sleep(time: Duration) { expect tasks.sleep(time) is :woke }

// Starts a command, and lets it get as far as waiting.
fn start_waiting(arguments: Str) -> HostProcess {
  process = start_command(arguments)
  sleep(50ms)
  expect process.exit_code() is none
  process
}

// Expects the process to be let through at this time after `start`, give or take the few
// milliseconds that the test's own commands took.
fn expect_admitted(process: HostProcess, start: MonotonicTime, after: Duration) {
  expect process.wait_for_exit(after + 1m) == 0
  expect after <= Clock.monotonic() - start <= after + 25ms
}

test "take goes at once if there's room, and otherwise waits for it" with scenarios {
  with_limits(() => {
    start = Clock.monotonic()
    expect run_command("take second minute -c 10") == CommandResult { stdout: "1\n" }
    next = start_waiting("take second minute -c 10")
    last = start_waiting("take second minute -c 10")
    expect next.stdout() == ""
    expect_admitted(next, start, 1.1s)
    expect_admitted(last, start, 60.1s)
    expect (next.stdout(), last.stdout()) == ("2\n", "3\n")
  })
}

test "a booked turn can be waited for, once" with scenarios {
  with_limits(() => {
    start = Clock.monotonic()
    _ = run_command("take second -c 10")
    _ = run_command("book second -c 10")
    expect_admitted(start_waiting("wait 2"), start, 1.1s)
    expect run_command("wait 2") == failure(4, "turn 2 has already been taken")
    expect run_command("wait 3") == failure(4, "turn 3 isn't booked")
  })
}

test "a script that sleeps through its turn doesn't crowd the next one" with scenarios {
  with_limits(() => {
    start = Clock.monotonic()
    _ = run_command("take second -c 10")
    sleeper = start_waiting("take second -c 10")
    next = start_waiting("take second -c 10")
    sleeper.signal(:stop)
    sleep(2s)
    sleeper.signal(:cont)
    expect_admitted(next, start, 2.2s)
    expect_admitted(sleeper, start, 3.3s)
  })
}

test "a script is still served after its turn has been forgotten" with scenarios {
  with_limits(() => {
    _ = run_command("take second -c 10")
    sleeper = start_waiting("take second -c 10")
    sleeper.signal(:stop)
    sleep(5s)

    // A change of edition makes the script look for its turn, and find that it's gone.
    if each(false, true) { _ = run_command("limit minute 30 1m") }
    start = Clock.monotonic()
    _ = run_command("take second -c 10")
    sleeper.signal(:cont)
    expect_admitted(sleeper, start, 1.1s)
  })
}

test "a disk that's slower than the grace period doesn't keep a script out" with scenarios {
  with_limits(() => {
    set_disk_fault(:slow(300ms))
    expect start_command("take second").wait_for_exit(10s) == 0
  })
}

test "setting the date doesn't shorten or lengthen a wait" with scenarios {
  with_limits(() => {
    start = Clock.monotonic()
    _ = run_command("take second -c 10")
    move_clock(each(1h, -1h))
    expect_admitted(start_waiting("take second"), start, 1.1s)
  })
}

test "a returned turn goes to the script that's waiting" with scenarios {
  with_limits(() => {
    _ = run_command("take minute -c 25")
    next = start_waiting("take minute -c 25")
    sleep(5s)
    start = Clock.monotonic()
    expect run_command("return 1") == CommandResult {}
    expect_admitted(next, start, 250ms)
    expect run_command("return 3") == failure(4, "turn 3 isn't booked")
  })
}

test "a script notices in time that its turn has moved up, whenever it last looked" with scenarios {
  with_limits(() => {
    _ = run_command("take minute -c 25")
    next = start_waiting("take minute -c 25 --grace 20ms")
    sleep(30ms * each(0..10))
    start = Clock.monotonic()
    _ = run_command("return 1")
    expect_admitted(next, start, 250ms)
  })
}

test "a script stops waiting if its turn is returned" with scenarios {
  with_limits(() => {
    _ = run_command("take minute -c 25")
    next = start_waiting("take minute")
    _ = run_command("return 2")
    expect next.wait_for_exit(1s) == 4
    expect (next.stdout(), next.stderr()) == ("", "pace: turn 2 was returned\n")
  })
}

test "a pause holds the scripts that are waiting, and new ones" with scenarios {
  with_limits(() => {
    _ = run_command("take second -c 10")
    waiting = start_waiting("take second -c 10")
    start = Clock.monotonic()
    expect run_command("pause 5s second") == CommandResult {}
    new = start_waiting("take second")
    expect run_command("take minute").exit_code == 0
    expect_admitted(waiting, start, 5s)
    expect_admitted(new, start, 6.1s)
    expect run_command("pause 5s hour") == failure(2, "there's no limit named hour")
  })
}

test "a pause holds a turn that has come but hasn't been used" with scenarios {
  with_limits(() => {
    _ = run_command("book second --grace {each("1s", "10s")}")
    start = Clock.monotonic()
    _ = run_command("pause 5s")
    expect_admitted(start_waiting("wait 1"), start, 5s)
  })
}

test "a pause doesn't send a large request that was on time to the back" with scenarios {
  with_limits(() => {
    _ = run_command("limit minute 10 1m")
    _ = run_command("book minute --cost 10 --grace 20s")
    for _ in 0..30 { _ = run_command("book minute") }
    start = Clock.monotonic()
    _ = run_command("pause 30s")
    expect_admitted(start_waiting("wait 1"), start, 30s)
  })
}

test "a due turn that a pause has moved is taken and returned like any other" with scenarios {
  with_limits(() => {
    expect run_command("limit minute 10 1m") == CommandResult {}
    expect run_command("book minute --cost 10 --grace 2s") == CommandResult { stdout: "1\n" }
    expect run_command("book minute") == CommandResult { stdout: "2\n" }
    paused = Clock.monotonic()
    expect run_command("pause 3s") == CommandResult {}
    large = start_waiting("wait 1")
    expect_admitted(large, paused, 3s)
    expect run_command("wait 1") == failure(4, "turn 1 has already been taken")
    returned = Clock.monotonic()
    expect run_command("return 1") == CommandResult {}
    small = start_waiting("wait 2")
    expect_admitted(small, returned, 250ms)
    expect (large.stdout(), small.stdout()) == ("", "")
  })
}

test "a pause holds a waiting script whose turn has come, but which hasn't noticed" with scenarios {
  with_limits(() => {
    _ = run_command("take second -c 10")
    (grace, after) = each(("1s", 6.1s), ("10s", 5s))
    sleeper = start_waiting("take second -c 10 --grace {grace}")
    _ = run_command("book second")
    sleeper.signal(:stop)
    sleep(1.1s)
    start = Clock.monotonic()
    _ = run_command("pause 5s")
    sleeper.signal(:cont)

    // If the pause outlasts its grace, it goes behind the small request, as README.md warns.
    expect_admitted(sleeper, start, after)
  })
}

test "a script that loses its turn to a pause isn't given more grace for it" with scenarios {
  with_limits(() => {
    _ = run_command("take second -c 10")
    sleeper = start_waiting("take second -c 10 --grace 1s")
    sleeper.signal(:stop)
    sleep(1.1s)
    start = Clock.monotonic()
    _ = run_command("pause 5s")
    sleeper.signal(:cont)
    expect_admitted(sleeper, start, 5s)
    expect_admitted(start_waiting("take second"), start, 7s)
  })
}

test "a due turn keeps its place while pauses and small requests race" with scenarios {
  with_limits(() => {
    _ = run_command("book minute -c 25 --grace 10m")
    commands = ["book minute", "pause 1h", "book minute", "pause 2h minute"]
    results = simulate(only: [], () => tasks.map(commands, line => run_command(line)))
    expect results.all(done => done.exit_code == 0)

    // The wait polls, so it's cheaper to start it near the end of the pause.
    sleep(119m)
    expect start_command("wait 1").wait_for_exit(1m) == 0
    expect run_command("status minute").stdout.contains("25 per 1m    25       2     0  -")
  })
}

test "a script that's stopped by a signal returns its turn" with scenarios {
  with_limits(() => {
    start = Clock.monotonic()
    _ = run_command("take minute -c 25")
    stopped = start_waiting("take minute -c 25")
    next = start_waiting("take minute -c 25")
    (signal, exit_code) = each((SignalKind.hup, 129), (:int, 130), (:term, 143))
    stopped.signal(signal)
    expect stopped.wait_for_exit(1s) == exit_code
    expect stopped.stdout() == ""
    expect_admitted(next, start, 60.1s)
  })
}

test "scripts that are stopped together all return their turns, however they queue" with scenarios {
  with_limits(() => {
    _ = run_command("pause 1h")
    scripts = List.filled_by(20, _ => start_waiting("take minute"))
    set_disk_fault(:slow(300ms))
    for script in scripts { script.signal(:int) }
    for script in scripts { expect script.wait_for_exit(1m) == 130 }
    expect not run_command("status").stdout.contains("waiting")
  })
}

test "a script that can't return its turn within a minute says so, and ends" with scenarios {
  with_limits(() => {
    _ = run_command("pause 1h")
    script = start_waiting("take minute")
    set_disk_fault(:slow(1s))
    holder = start_waiting("book second")
    holder.signal(:stop)
    script.signal(:term)
    expect script.wait_for_exit(61s) == 143
    expect script.stderr().contains("turn 1 couldn't be returned")
  })
}

test "whenever a signal comes, a script either gets its turn or leaves it unspent" with scenarios {
  with_limits(() => {
    _ = run_command("limit minute 25 1h")
    step = each(2ms, 1s)
    set_disk_fault(:slow(step * 5), optional: true)
    script = start_command("{each("take", "book")} minute -c 25")
    sleep(step * each(0..25))
    script.signal(:term)
    is_admitted = script.wait_for_exit(step * 500) == 0
    set_disk_fault(:ok)
    is_spent = run_command("status minute").stdout.contains("would wait")
    expect is_spent == is_admitted
    if is_admitted { expect script.stdout() == "1\n" }
  })
}

test "whenever a signal comes, wait uses its turn, returns it or leaves it booked" with scenarios {
  with_limits(() => {
    _ = run_command("book minute -c 25 --grace 1m")
    _ = run_command("limit minute 25 1h")
    step = each(2ms, 1s)
    set_disk_fault(:slow(step * 5), optional: true)
    script = start_command("wait 1")
    sleep(step * each(0..25))
    script.signal(:term)
    is_admitted = script.wait_for_exit(step * 500) == 0
    set_disk_fault(:ok)
    is_spent = run_command("status minute").stdout.contains("would wait")
    is_still_booked = run_command("wait 1").exit_code == 0
    expect is_admitted == (is_spent and not is_still_booked)
  })
}

test "a turn whose id can't be printed is returned" with scenarios {
  with_limits(() => {
    process = start_command("{each("take", "book")} minute -c 25")
    process.close_output()
    expect process.wait_for_exit(1s) == 1
    expect start_command("take minute -c 25").wait_for_exit(1s) == 0
  })
}

test "status shows the limits without booking anything" with scenarios {
  with_limits(() => {
    _ = run_command("take minute -c 20")
    before = read_file_bytes("team/ledger")
    expect run_command("status minute -c 5").stdout == """
      LIMIT   ALLOWS     USED  BOOKED  LEFT  PAUSED FOR
      minute  25 per 1m    20       0     5  -

      A cost of 5 could start now.

      """
    expect run_command("status hour") == failure(2, "there's no limit named hour")
    expect read_file_bytes("team/ledger") == before
  })
}

// Runs the commands at once. Returns the cost of each `take` that was let through, and when.
fn admissions(commands: [(Str, Int)]) -> List<(Int, MonotonicTime)> {
  endings = tasks.map(commands, ((arguments, cost)) => {
    exit_code = run_command(arguments).exit_code
    (if exit_code == 0 { cost } else { 0 }, Clock.monotonic())
  })

  endings.filter(((cost, _)) => cost > 0)
}

fn expect_within(admitted: [(Int, MonotonicTime)], amount: Int, window: Duration) {
  for (_, start) in admitted {
    in_window = admitted.filter(((_, time)) => start <= time < start + window)
    expect in_window.sum(((cost, _)) => cost) <= amount
  }
}

test "scripts that run at once are all served, and stay within the limit" with scenarios {
  with_limits(() => {
    _ = run_command("book second -c 10")
    admitted = simulate(only: [], () => admissions([
      ("take second -c 6", 6),
      ("take second -c 10", 10),
      ("return 1", 0),
      ("take second -c 4", 4),
      ("pause 300ms", 0),
      ("take second -c 5", 5),
    ]))
    expect admitted.size == 4
    expect_within(admitted, 10, 1s)
  })
}

type Delay = Int where 0 <= it <= 30
type Cost = Int where 1 <= it <= 10

type Action =
  | take_turn(Cost)
  | book_and_wait(Cost, Delay)
  | book_and_return(Cost, Delay)
  | pause(Delay)

data Script { delay: Delay, action: Action }
type Scripts = List<Script> where it.size <= 8

type Outcome =
  | admitted(cost: Int, at: MonotonicTime)
  | paused(from: MonotonicTime, until: MonotonicTime)
  | returned

fn output_of(arguments: Str) -> Text {
  done = run_command(arguments)
  expect (done.exit_code, done.stderr) == (0, "")
  done.stdout.trim()
}

fn play(script: Script) -> Outcome {
  sleep(100ms * script.delay)
  match script.action {
    :take_turn(cost) => {
      _ = output_of("take second long -c {cost}")
      :admitted(cost, Clock.monotonic())
    }
    :book_and_wait(cost, delay) => {
      id = output_of("book second long -c {cost}")
      sleep(100ms * delay)
      _ = output_of("wait {id}")
      :admitted(cost, Clock.monotonic())
    }
    :book_and_return(cost, delay) => {
      id = output_of("book second long -c {cost}")
      sleep(100ms * delay)
      _ = output_of("return {id}")
      :returned
    }
    :pause(delay) => {
      length = 100ms * (delay + 1)
      until = Clock.monotonic() + length
      _ = output_of("pause {length} second")
      :paused(Clock.monotonic(), until)
    }
  }
}

test "any mix of scripts is served within the limits, and outside the pauses" (scripts: Scripts)
    with scenarios {
  with_limits(() => {
    _ = output_of("limit long 15 3s")
    outcomes = tasks.map(scripts, script => play(script))
    admitted = outcomes.filter_map(outcome => {
      if outcome is :admitted(cost, at) { some((cost, at)) } else { none }
    })

    expect_within(admitted, 10, 1s)
    expect_within(admitted, 15, 3s)
    for outcome in outcomes {
      if outcome is :paused(from, until) { expect admitted.all(((_, at)) => not from < at < until) }
    }
  })
}

test "whatever fails, what was admitted still counts" with scenarios {
  with_limits(() => {
    _ = run_command("limit hour 10 1h")
    _ = run_command("book hour -c 2")
    admitted =
      simulate(() => admissions([("take hour -c 3", 3), ("take hour -c 4", 4), ("return 1", 0)]))
    power_loss()
    spent = admitted.sum(((cost, _)) => cost)
    expect run_command("status hour").exit_code == 0
    if spent > 0 {
      expect run_command("status hour -c {11 - spent}").stdout.contains("would wait")
    }
  })
}

test "whatever fails, a pause that was acknowledged holds a waiting script" with scenarios {
  with_limits(() => {
    // The simulator may hold the pause up for seconds, so the script's turn has to be well after
    // that.
    _ = run_command("take minute -c 25")
    script = start_waiting("take minute")
    is_paused = simulate(() => run_command("pause 1h").exit_code == 0)
    if is_paused {
      expect script.wait_for_exit(70s) != 0
      power_loss()
      expect run_command("status").stdout.contains("held by the pause")
    }
  })
}

test "a reboot doesn't reset the limits, even if it resets the date" with scenarios {
  with_limits(() => {
    _ = run_command("take minute -c 25")
    power_loss()
    write_file(boot_id, "b")
    move_clock(-24h)
    expect run_command("status").stdout.contains("held by minute")
  })
}

test "a script that sleeps through a move to an earlier turn is booked again" with scenarios {
  with_limits(() => {
    _ = run_command("take minute -c 25")
    sleeper = start_waiting("take minute -c 25")
    sleeper.signal(:stop)
    _ = run_command("return 1")
    sleep(5s)
    _ = run_command("book second")
    sleeper.signal(:cont)
    expect sleeper.wait_for_exit(1s) == 0
  })
}

test "a script is booked again if its turn moves up and is forgotten as it sleeps" with scenarios {
  with_limits(() => {
    for _ in 0..2 { _ = run_command("book minute -c 25") }
    sleeper = start_waiting("take minute -c 25")
    sleeper.signal(:stop)
    for id in 1..=2 { _ = run_command("return {id}") }

    // The script still thinks that its turn is at 2m.
    sleep(70s)
    start = Clock.monotonic()
    _ = run_command("take minute")
    sleeper.signal(:cont)
    expect_admitted(sleeper, start, 60.1s)
  })
}

test "a window that has grown doesn't make a forgotten turn look returned" with scenarios {
  with_limits(() => {
    _ = run_command("take second -c 10")
    sleeper = start_waiting("take second -c 10")
    sleeper.signal(:stop)
    sleep(5s)
    _ = run_command("limit second 10 1h")
    sleeper.signal(:cont)
    expect sleeper.wait_for_exit(1s) == 0
  })
}

// Nobody returns the sleeper's turn. It moves up from 22s, and may then be forgotten.
fn expect_sleeper_served(sleep_for: Duration, new_window: Str) {
  with_limits(() => {
    _ = run_command("book second -c 10 --grace 21s")
    sleeper = start_waiting("take second -c 10")
    sleeper.signal(:stop)
    _ = run_command("return 1")
    sleep(sleep_for)
    expect run_command("limit second 10 {new_window}") == CommandResult {}
    sleeper.signal(:cont)
    expect sleeper.wait_for_exit(1s) == 0
  })
}

test "a turn that moved up and was forgotten doesn't look returned once its window has grown"
    with scenarios {
  expect_sleeper_served(sleep_for: 5s, new_window: "1h")
}

test "however long a script sleeps, no change of window makes its turn look returned"
    with scenarios {
  expect_sleeper_served(
    sleep_for: each(0s, 300ms, 500ms, 1.3s, 1.4s, 5s, 22s, 30s),
    new_window: each("1ms", "500ms", "1s", "2s", "10s", "1h"),
  )
}

test "a script whose turn is returned as it sleeps isn't booked again" with scenarios {
  with_limits(() => {
    _ = run_command("take minute -c 25")
    sleeper = start_waiting("take minute")
    sleeper.signal(:stop)
    sleep(30s)
    _ = run_command("return 2")
    sleep(each(1s, 1h))
    sleeper.signal(:cont)
    expect sleeper.wait_for_exit(1s) == 4
    expect sleeper.stderr() == "pace: turn 2 was returned\n"
  })
}

test "without PACE_DIR, the ledger is under the home folder" with scenarios {
  scenarios.run(main, autostart: false, files: [(boot_id, "a")], () => {
    expect run_command("HOME=/home/ann limit second 10 1s") == CommandResult {}
    expect read_file_bytes("/home/ann/.local/state/pace/ledger") is not none
    expect run_command("HOME= status").exit_code == 2
  })
}
