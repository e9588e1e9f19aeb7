# Notes

## Open questions about the spec
None.

## Rules that must always hold
1. The lowest waiting identifier always goes next, and the wire never rests while a frame waits.
2. A frame that's on the wire is never interrupted.
3. However long my program is paused, it hears every frame that its masks match and no others, once each and in the order that all listeners share, or it's told `too_slow` before it would miss one. In the memory that README.md asks for, a program that keeps reading and stays within the limits is never cut off, and gets every frame, turn and reply that it's owed.
4. I get my own frames only when I ask to.
5. An accepted frame is never lost or sent twice, and one that was refused leaves no trace. Only I can withdraw my frames, and one that I'm told was withdrawn is never heard.
6. The reports hide nothing. The load is the time that the wire was really busy, a frame that never wins still shows in the worst waits, and every identifier that two senders used shows as a clash.
7. A paused program holds up no other client, and the server's memory doesn't grow with the length of the pause. That assumes the memory that README.md asks for. The one exception is an advance, which waits for a turn and for its own client to read.
8. The clock never passes a turn that's due or unfinished, and no turn is skipped or given twice.
9. If my programs act only in their turns, I get the same frames at the same times, however slowly they answer and however I split the time into advances.

## Other rules

### Frames and reports
- The wire is ISOBUS, with no stuff bits. A frame's "number" in the spec is its identifier.
- A sender is its name. Its frames stay in the contest when it disconnects, and a program that takes that name owns them, and doesn't clash with them.
- A listener's masks and echo setting apply to a frame as they stand when the frame ends. They last only as long as the connection.
- A tie stays in `clashes` even if its frame is withdrawn.
- The limit of 50,000 pairs of an identifier and a sender is for the server's whole run, and counts withdrawn frames too. Only a restart frees them.

### Commands
- A hello waits half a second for a name that's taken before it's refused, so a program can close and reconnect at once.
- A line that's cut off by the end of its connection is never obeyed.
- A blank line before a hello neither restarts the minute that the client has, nor secures its place on a full server.
- A command's words are checked first. So a malformed `advance` gets `bad_duration` even in lockstep, and a `wake` that's malformed or over 10^15 gets `bad_time` even out of it. After that, `not_in_lockstep` comes before a time that has passed, and `in_lockstep` comes before `clock_busy`, which comes before `end_of_time`.

### Clients that are behind
- A `send`, `withdraw`, `advance`, `lockstep`, `wake`, `done` or `halt` that takes effect gets its `ok`, even if its client is told `too_slow` straight afterward. A client that's more than 8,192 frames behind has to catch up to within that before one is obeyed. In lockstep, the same goes for `filter` and `echo`.
- A client's commands wait while the server can't write to it. So one that sends a long script has to read as it goes, or both sides wait for good.
- A client that's too far behind to be written to is kept, even in the middle of a line. It's dropped only if the line is still unfinished once it has caught up.

### Closing
- A client that closes just its sending side gets the replies to what it had sent, and is then disconnected. It can't go on listening.
- When a named client's connection is to end, its name is freed once the last line is written, but the connection counts toward the 256 until the client's system has taken that line. After `too_slow` it counts until the client closes it, or has been silent for 5 seconds when a newcomer needs its place. Whatever the client sends meanwhile is ignored.
- A client that has closed altogether gives up its place once its close or reset reaches the server. A newcomer to a full server waits only about 5 ms for that, and then gets `server_full`. The owner has accepted this.
- A client that has closed just its sending side, and is then killed with lines unread, may keep its place for 100 ms. The owner has accepted this too.

### Lockstep and advances
- `lockstep on` in lockstep, and `lockstep off` out of it, get `ok` and change nothing.
- Who is due a turn is settled as the clock stops. A later `wake`, `filter`, `echo` or `lockstep on` neither adds a turn at that time nor takes one away.
- A `done` never ends a turn before the server has written that turn's line.
- An advance that has stopped for a turn goes on only once its client's system has taken the frames so far. So it waits as soon as the network's buffers are full, and not only at 100,000 frames. Another client's `halt` ends it even then, and its `ok` gives the time at which it ended.
- An advance goes on after its client closes just its sending side.
- A shutdown halts an advance that has stopped for a turn, so that it doesn't run on without the programs. Its connection is closed with no reply.

### When memory is short
- `waits` and `clashes` each wait for 14 MB of memory, and their client goes on hearing frames meanwhile. They end the connection with `server_full` after 30 seconds of waiting in which nobody's report could be built. Paused clients with no long report unread are kept even then.
- A report waits even if its client has closed its sending side. A client that has closed altogether looks the same, so it keeps its name until the wait ends.
