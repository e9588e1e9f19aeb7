// Answers `waits` and `clashes`, which may have to wait for memory, and may be too long to write at
// once.
import tasks
import server/listener
import ./feed { Feed, frames_so_far, has_reached }
import ./output { send_in_pieces }
import ./pages { Pages }
import ./protocol { ReportKind }
import ./reply { Reply }
import ./report_memory

pub fn send_report(edit feed: Feed, edit connection: listener.Connection, kind: ReportKind) {
  // The reply comes last.
  claim if succeeds {
    last wait_for_report(kind: kind) returned report
      and last send_pages(report: report) returned _
      and after send_pages returned _ { listener.Connection.send never called }
  }

  report = wait_for_report(edit feed, edit connection, kind)
  if not report_memory.is_long(report.body) {
    return send_pages(edit feed, edit connection, report)
  }

  socket = connection.socket
  tasks.cancel_when(
    () => send_pages(edit feed, edit connection, report),
    () => report_memory.wait_until_in_the_way(socket),
  )
}

// The client goes on hearing frames while memory is short, or the wait could leave it too far
// behind.
fn wait_for_report(
  edit feed: Feed,
  edit connection: listener.Connection,
  kind: ReportKind,
) -> Reply<Pages> {
  claim if succeeds {
    last report_memory.try_to_build(kind: kind) returned some(result)
  }

  var waited = 0s
  loop {
    invariant has_reached(feed.next_frame, old feed.next_frame)

    if report_memory.try_to_build(kind) is some(report) { return report }
    feed.deliver(edit connection, frames_so_far())
    connection.flush()
    connection.mark_idle()  // Otherwise giving up would reset the connection, with no server_full.
    report_memory.wait_for_room(connection.socket, edit waited, () => feed.has_frames())
  }
}

fn send_pages(edit feed: Feed, edit connection: listener.Connection, report: Reply<Pages>) {
  claim feed.receiver == old feed.receiver
  claim if succeeds {
    feed.next_frame == max(old feed.next_frame, report.backlog.end())
  }

  // The reply comes last.
  claim if succeeds {
    last send_in_pieces(report: report.body.value) returned _
      and after send_in_pieces returned _ { listener.Connection.send never called }
  }

  feed.deliver(edit connection, report.backlog)
  send_in_pieces(edit connection, report.body.value)
}
