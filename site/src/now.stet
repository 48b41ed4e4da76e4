// Today's date on the person's own calendar, which moves on while the page is open.
import locale
import ./rules/days { Day, day_of }

pub var today = read_today()

fn read_today() -> Day {
  date = locale.local_date(Clock.now()) else panic("the device has no time zone")
  day_of(date) else panic("the device's date is outside the years 1970 to 2999")
}

pub fn refresh() { @today = read_today() }

task follow_the_clock {
  loop {
    // Midnight is on a whole minute in every time zone.
    await sleep(1m - Duration.from_ms(Clock.now().ms() % 60_000))
    refresh()
  }
}

// Timers stop while a device sleeps, so a page that was left open overnight has to look again.
task catch_up_on_waking {
  loop {
    await Window.wait_for(["visibilitychange", "focus"])
    refresh()
  }
}
