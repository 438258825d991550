// Whether this tab has heard of what the others have saved. A browser tells it only between one
// piece of work and the next. So while it's busy, even reading the storage again gives old news,
// and a click that has waited for it is handled before the news.

// The tab notes each time that it's free, and does so more often while it's behind.
const beat = 50ms
const quick_beat = 10ms

// It has heard of all that was saved before this.
var heard_at = Clock.monotonic()

task listen {
  loop {
    began = Clock.monotonic()
    await sleep(if is_behind() { quick_beat } else { beat })
    @heard_at = began
  }
}

pub fn is_behind() -> Bool { Clock.monotonic() - @heard_at > beat * 3 }

// A hidden tab's timers are slowed, so it always seems behind. But it takes no clicks and draws
// nothing, so one whole beat is enough there.
pub fn catch_up() {
  asked_at = Clock.monotonic()
  while is_behind() and (Window.is_visible() or @heard_at <= asked_at) { await sleep(quick_beat) }
}
