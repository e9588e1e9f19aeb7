// Shares out the memory for long reports. A paused client may keep one unread for good, unless
// another client is waiting for that memory.
import net
import runtime
import tasks
import server/listener
import ./hub { SharedBus, news_arrived, report_built }
import ./pages { Pages }
import ./protocol { ReportKind }
import ./reply { Reply }

const max_bytes = 14 << 20        // Enough to build the longest list of waits or clashes.
const long_reply_size = 64 << 10  // A reply that's no larger never costs its client anything.
const max_stall = 2s
const max_wait = 30s
const patience = 250ms  // A shorter shortage may be just the last report that was built.
const poll_interval = 20ms
const memory_wanted = tasks.Notify.new()

pub fn is_long(report: Pages) -> Bool {
  report.value.sum(page => page.value.size) > long_reply_size
}

// Returns none if there's no room. It builds in a heap of its own, since the connection's would
// keep some of that memory for good.
pub fn try_to_build(kind: ReportKind) -> Reply<Pages>? {
  claim if result is some(report) { build(kind: kind) returned some(report) }

  tasks.isolated(() => build(kind)) catch stop {
    if stop.reason is :panic | :cpu { panic("a report couldn't be built") }
    none
  }
}

fn build(kind: ReportKind) -> Reply<Pages>? {
  claim before SharedBus.report(_) { last has_room returned true }
  claim if result is some(report) {
    last SharedBus.report(kind: kind) returned whole
      and report.backlog == whole.backlog
      and last SharedBus.share(report: whole.body.bytes) returned report.body
  }

  if not has_room() { return none }
  whole = SharedBus.report(kind)
  Reply { backlog: whole.backlog, body: SharedBus.share(kind, whole.body.bytes) }
}

// A report is built with no wait, so only one at a time needs this room. Past three quarters of the
// limit, the runtime would end the connection that was building it.
fn has_room() -> Bool {
  limit = runtime.read(:memory_limit) else return true

  // The whole is only a recent sample, and a scene has none.
  used = max(runtime.read(:memory) else 0, runtime.read(:memory_long_lived) else 0)
  used <= limit / 4 * 3 - max_bytes
}

// Waits a little for memory to come free, or until `has_frames` holds. `waited` adds up the time
// since any report was built, so clients that only wait for each other's cost nobody a connection.
pub fn wait_for_room(
  socket: net.ConnId,
  edit waited: Duration,
  has_frames: nonblocking fn() -> Bool,
) {
  if tasks.is_canceled() { fail listener.EndReason.draining }
  if waited >= max_wait or Net.peek(socket) is :broken { fail listener.EndReason.full }
  if waited >= patience { memory_wanted.wake_all() }
  start = Clock.monotonic()
  is_moving = report_built.watch(watch => {
    _ = news_arrived.wait_until(poll_interval, has_frames)
    watch.was_woken()
  })

  waited = if is_moving { 0s } else { waited + (Clock.monotonic() - start) }
}

// Returns once memory is wanted and no write to the socket has begun for `max_stall` or more.
pub fn wait_until_in_the_way(socket: net.ConnId) {
  loop {
    written = Net.bytes_written(socket)
    if tasks.sleep(max_stall) is not :woke or memory_wanted.wait() is not :woke { return }
    if Net.bytes_written(socket) == written { return }
  }
}
