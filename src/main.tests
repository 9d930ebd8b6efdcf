// These tests run the real main on a simulated machine.
import server/scenarios {
  CommandResult, check_all_or_nothing, check_concurrent, read_file_bytes, run_command, write_file,
}

const boot_id = "/proc/sys/kernel/random/boot_id"

// Runs the scene on a machine with the limits `second` (10 per 1s) and `minute` (25 per 1m).
fn with_limits(scene: fn()) {
  scenarios.run(
    main,
    autostart: false,
    settings: ["PACE_DIR=team"],
    files: [(boot_id, "a")],
    () => {
      expect run_command("limit second 10 1s") == CommandResult {}
      expect run_command("limit minute 25 1m") == CommandResult {}
      scene()
    },
  )
}

fn failure(exit_code: Int, message: Str) -> CommandResult {
  CommandResult { exit_code, stderr: "pace: {message}\n" }
}

test "each booking gets the next id" with scenarios {
  with_limits(() => {
    expect run_command("book second minute --cost 10") == CommandResult { stdout: "1\n" }
    expect run_command("book second") == CommandResult { stdout: "2\n" }
  })
}

test "what can't be done is refused, and changes nothing" with scenarios {
  with_limits(() => {
    _ = run_command("book minute -c 20")
    before = read_file_bytes("team/ledger")
    expect run_command("book minute second -c 11")
      == failure(3, "a cost of 11 can never fit in second, which allows 10 per 1s")
    expect run_command("book second hour") == failure(2, "there's no limit named hour")
    expect run_command("limit minute 19 1m")
      == failure(3, "the turns that count against minute wouldn't fit in 19 per 1m")
    expect read_file_bytes("team/ledger") == before
  })
}

test "a wrong command line exits with 2" with scenarios {
  with_limits(() => {
    lines = [
      "",
      "book",
      "book second -c 0",
      "book second --grace 0s",
      "limit a 0 1s",
      "limit a 1 0s",
      "limit a 1 101y",
      "limit 'a b' 1 1s",
      "limit '' 1 1s",
    ]
    for line in lines { expect run_command(line).exit_code == 2 }
  })
}

test "a damaged ledger is reported, and is left as it is" (position: u8, is_cut: Bool)
    with scenarios {
  with_limits(() => {
    _ = run_command("book minute -c 20")
    var contents = read_file_bytes("team/ledger") else panic("it was just saved")
    index = Int(position) % contents.size
    if is_cut { contents.truncate(index) } else { contents[index] ^= 1 }
    write_file("team/ledger", contents)
    expect run_command("book minute")
      == failure(1, "the ledger is damaged, or is from a newer version")
    expect read_file_bytes("team/ledger") == contents
  })
}

test "two bookings at once act as if one came after the other" with scenarios {
  with_limits(() => {
    check_concurrent("book minute -c 20", "limit minute 19 1m", reads: ["book second"])
  })
}
