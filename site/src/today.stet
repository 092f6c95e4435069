// Which day it is where the player is.
import ./rules/days { Day }

pub var day = read_clock()
pub live serial = days.serial_on(@day)

// A timer can be late, so whatever acts on the day calls this first.
pub fn refresh() { @day = read_clock() }

fn read_clock() -> Day { days.day_at(Clock.now(), Window.utc_offset_minutes()) }

// Midnight is on the minute in every time zone, and the zone may change too.
task follow_clock {
  loop {
    await sleep(Duration.from_ms(60_000 - Clock.now().ms().floor_mod(60_000)))
    refresh()
  }
}

// Timers stand still while a device sleeps.
task catch_up_on_waking {
  loop {
    await Window.wait_for(["focus", "pageshow", "visibilitychange"])
    refresh()
  }
}
