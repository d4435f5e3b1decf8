// Today's date, where she is.
import locale
import router
import time { Date }

// The date that screens are drawn by. It can be behind the clock, as just after midnight or once
// the computer wakes, so a press that depends on the date calls `catch_up` first.
pub var today = read_date()

pub fn catch_up() { @today = read_date() }

// The page may be left open overnight.
task follow_the_date {
  restart on router.url

  loop {
    catch_up()
    await sleep(1m)
  }
}

fn read_date() -> Date { locale.local_date(Clock.now()) else time.date(Clock.now()) }
