// Today's date on the person's own calendar, which moves on while the page is open.
import locale
import ./rules/days { Day, day_of }

// It's a port so that a test can change the date with no time passing, as sleep does.
pub port Calendar {
  today() -> Day
}

pub data DeviceCalendar {}

pub DeviceCalendar is Calendar {
  fn today(self) -> Day {
    date = locale.local_date(Clock.now()) else panic("the device has no time zone")
    day_of(date) else panic("the device's date is outside the years 1970 to 2999")
  }
}

pub var today = Calendar.today()

// `today` can be behind for up to a minute after a device wakes, so whatever acts on the date asks
// for it here.
pub fn refresh() -> ignorable Day {
  day = Calendar.today()
  @today = day
  day
}

task follow_the_clock {
  loop {
    // Midnight is on a whole minute in every time zone.
    await sleep(1m - Duration.from_ms(Clock.now().ms() % 60_000))
    refresh()
  }
}

pub fn wait_for_waking() { await Window.wait_for(["visibilitychange", "focus"]) }

// Timers stop while a device sleeps, so a page that was left open overnight has to look again.
task catch_up_on_waking {
  loop {
    await wait_for_waking()
    refresh()
  }
}
