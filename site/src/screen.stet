// Keeps the screen on between taps, since wet hands can't unlock it.
import browser

const time_awake = 30m

var lock: WakeLockSentinel? = none

pub action keep_awake() {
  restart if running

  if not window.navigator.supports("wakeLock") { return }

  // A browser may refuse, as when its battery is low. The screen then sleeps as it usually does.
  await hold_lock() catch _ { return }
}

fn hold_lock() {
  if @lock?.released != false { @lock = await window.navigator.wake_lock.request() }
  await sleep(time_awake)
  if @lock is some(held) { await held.release() }
}
