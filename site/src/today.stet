// The reader's own date, which moves on if the page is left open overnight.
import locale
import time

pub helper today() {
  pub var date = local_today()

  task keep_up {
    loop {
      await sleep(10m)
      @date = local_today()
    }
  }
}

fn local_today() -> time.Date {
  now = Clock.now()
  locale.local_date(now) else time.date(now)
}
