# Notes

## Open questions about the spec
None.

## Rules that must always hold
1. The lowest waiting identifier always goes next, and the wire never rests while a frame waits.
2. A frame that's on the wire is never interrupted.
3. All listeners see their frames in one common order. A listener gets every frame that its masks match, once, and no others. It's disconnected before it would miss one.
4. I get my own frames only when I ask to.
5. An accepted frame that I haven't withdrawn is never lost or sent twice, and one that was refused leaves no trace.
6. The reports hide nothing. The load is the time that the wire was really busy, a frame that never wins still shows in the worst waits, and every identifier that two senders used shows as a clash.
7. However long my program is paused, it hears every frame that its masks match, once and in the common order, or is told `too_slow` before it would miss one.
8. A paused program holds up no other client, and the server's memory doesn't grow with the length of the pause. That assumes the memory that README.md asks for. The one exception is an advance, which waits for a turn and for its own client to read.
9. The clock never passes a turn that's due or unfinished, and no turn is skipped or given twice.
10. If my programs act only in their turns, I get the same frames at the same times, however slowly they answer and however I split the time into advances.
11. Stopping for turns changes no rule of the wire, the listeners or the reports.
12. A frame that I'm told was withdrawn is never heard.
13. Only I can withdraw my frames.
14. In the memory that README.md asks for, a program that keeps reading and stays within the limits is never cut off. It gets every frame, turn and reply that it's owed.

## Other rules
- A clash is an identifier that more than one sender has used. Ties are counted beside it, and no frame is destroyed.
- Any client that's out of lockstep may move the clock, and nothing else does.
- The wire is ISOBUS, with 29-bit identifiers and no stuff bits. A frame's "number" in the spec is its identifier.
- The frames of a sender that disconnects stay in the contest.
- A frame has gone out once it has won the wire. So `withdraw` neither takes back nor counts one that's still on the wire (rule 2).
- A withdrawn frame counts in `waits`, with its wait up to the withdrawal (rule 6). Its use of the identifier, and any tie, stay in `clashes`, and its pair still counts toward the 50,000.
- The limit of 50,000 pairs of an identifier and a sender is for the server's whole run. Only a restart frees them.
- The server needs at least 64 MB of memory.
- A sender is its name. A program that reconnects under the same name still owns its waiting frames, and doesn't clash with itself.
- A hello waits half a second for a name that's taken before it's refused, so a program can close and reconnect at once.
- A listener's masks and echo setting apply to a frame as they stand when the frame ends. They last only as long as the connection.
- A `send`, `withdraw`, `advance`, `lockstep`, `wake`, `done` or `halt` that takes effect gets its `ok`, even if its client is told `too_slow` straight afterward. A client that's more than 8,192 frames behind has to catch up to within that before one is obeyed. In lockstep, the same goes for `filter` and `echo`.
- A line that's cut off by the end of its connection is never obeyed.
- A line that's empty, or has only spaces and tabs, gets no reply and changes nothing. So before a hello, it neither restarts the minute that the client has, nor secures its place on a full server.
- When a named client's connection is to end, its name is freed once the last line is written, but the connection counts toward the 256 until the client's system has taken that line. After `too_slow` it counts until the client closes it, or has been silent for 5 seconds when a newcomer needs its place. Whatever the client sends meanwhile is ignored.
- A client that has closed altogether gives up its place once its close or reset reaches the server. A newcomer to a full server waits about 5 ms for that. If the client had closed just its sending side earlier, and has lines unread, it can take 100 ms.
- A client's commands wait while the server can't write to it. So one that sends a long script has to read as it goes, or both sides wait for good.
- A client that's too far behind to be written to is kept, even in the middle of a line. It's dropped only if the line is still unfinished once it has caught up.
- With less memory than README.md asks for, paused clients with no long report unread are still kept, and others' `waits` and `clashes` may end in `server_full`.
- A client that closes just its sending side gets the replies to what it had sent, and is then disconnected. It can't go on listening.
- `waits` and `clashes` each wait for 14 MB of memory if the server is short of it, and their client goes on hearing frames meanwhile. They end the connection with `server_full` after 30 seconds of waiting in which nobody's report could be built. They wait even if their client has closed its sending side. A client that has closed altogether looks the same, so it keeps its name until the wait ends.
- A command's words are checked first. So a malformed `advance` gets `bad_duration` even in lockstep, and a `wake` that's malformed or over 10^15 gets `bad_time` even out of it. After that, `not_in_lockstep` comes before a time that has passed, and `in_lockstep` comes before `clock_busy`, which comes before `end_of_time`.
- `lockstep on` in lockstep, and `lockstep off` out of it, get `ok` and change nothing.
- Who is due a turn is settled as the clock stops. A later `wake`, `filter`, `echo` or `lockstep on` neither adds a turn at that time nor takes one away.
- A `done` never ends a turn before the server has written that turn's line.
- An advance that has stopped for a turn goes on only once its client's system has taken the frames so far. So it waits as soon as the network's buffers are full, and not only at 100,000 frames. Another client's `halt` ends it even then, and its `ok` gives the time at which it ended.
- An advance goes on after its client closes just its sending side. A client that has closed altogether looks the same until the server writes to it, so if it hears no frames, its advance runs to its end or to a `halt`.
- A shutdown halts an advance that has stopped for a turn, so that it doesn't run on without the programs. Its connection is closed with no reply.
- Nothing is saved. Restart the server to get a new clock and empty reports.
