// The ledger's own clock. It never goes back, and setting the date doesn't move it, since either
// could let a window's costs through twice.
import io
import unix { Process }

// The machine's clocks at one moment, in milliseconds. `boot` is the kernel's id for this boot.
pub data Reading { boot: Text, uptime: Size, date: Int }

// The ledger's time at a reading.
pub data Stamp { time: Int, reading: Reading }

pub fn read() -> Reading {
  boot = io.read_text("/proc/sys/kernel/random/boot_id")
  Reading { boot, uptime: uptime(), date: Clock.now().ms() }
}

// This counts the time that the machine was asleep, as the supplier's windows do.
fn uptime() -> Size { Process.read_clock(:since_boot) / 1_000_000 }

pub fn Stamp.advanced_to(self, take reading: Reading) -> Stamp {
  claim result.time >= @time

  // Within one boot the date makes no difference, and time passes just as fast as the uptime.
  claim if (old reading).boot == @reading.boot and (old reading).uptime >= @reading.uptime {
    result.time - @time == (old reading).uptime - @reading.uptime
  }

  claim result.reading == old reading

  is_same_boot = reading.boot == @reading.boot and reading.uptime >= @reading.uptime
  elapsed = if is_same_boot {
    reading.uptime - @reading.uptime
  } else {
    // Only the date says how long the machine was off. It may have been reset, but the whole of the
    // uptime has certainly passed.
    max(reading.date - @reading.date, reading.uptime)
  }

  Stamp { time: @time + elapsed, reading }
}

// The stamp has to be one that this process made, so that it's from this boot.
pub fn Stamp.advanced_to_now(self) -> Stamp {
  @advanced_to(Reading { boot: @reading.boot, uptime: uptime(), date: Clock.now().ms() })
}
