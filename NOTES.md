# Notes

## Open questions about the spec
- **Does the minute in the middle of a line apply to a client that's also too far behind to be written to?** The server reads nothing from such a client, so it can't tell whether the rest of the line has been sent. It keeps the client, and drops it only if the line is still unfinished once it has caught up.
- **What should give way if paused clients themselves fill a small memory?** They're kept, by rule 7, so others' `waits` and `clashes` can then end in `server_full`, against rule 8. More memory avoids it, or the exception for unread reports could cover them too. With 64 MB, it takes either of these:
  - About 8 clients that are paused inside their own `advance` of a full bus, or 15 if the reports are nearly empty. Each holds the 1 MB of frames that come before its `ok`, so a few dozen would use all the memory.
  - Over 100 paused listeners, when all 50,000 pairs are in use too. Each holds about 30 KB.

## Rules that must always hold
1. The lowest waiting identifier always goes next, and the wire never rests while a frame waits.
2. A frame that's on the wire is never interrupted.
3. All listeners see their frames in one common order. A listener gets every frame that its masks match, once, and no others. It's disconnected before it would miss one.
4. I get my own frames only when I ask to.
5. A frame that was accepted is never lost or sent twice, and one that was refused leaves no trace.
6. The reports hide nothing. The load is the time that the wire was really busy, a frame that never wins still shows in the worst waits, and every identifier that two senders used shows as a clash.
7. However long my program is paused, it hears every frame that its masks match, once and in the common order, or is told `too_slow` before it would miss one.
8. A paused program holds up no other client, and the server's memory doesn't grow with the length of the pause.

## Other rules
- A clash is an identifier that more than one sender has used. Ties are counted beside it, and no frame is destroyed.
- Any client may move the clock, and nothing else does.
- The wire is ISOBUS, with 29-bit identifiers and no stuff bits. A frame's "number" in the spec is its identifier.
- The frames of a sender that disconnects stay in the contest.
- The limit of 50,000 pairs of an identifier and a sender is for the server's whole run. Only a restart frees them.
- The server needs at least 64 MB of memory.
- A sender is its name. A program that reconnects under the same name still owns its waiting frames, and doesn't clash with itself.
- A hello waits half a second for a name that's taken before it's refused, so a program can close and reconnect at once.
- A listener's masks and echo setting apply to a frame as they stand when the frame ends. They last only as long as the connection.
- A `send` or `advance` that takes effect gets its `ok`, even if its client is told `too_slow` straight afterward. A client that's more than 8,192 frames behind has to catch up to within that before either is obeyed.
- A line that's cut off by the end of its connection is never obeyed.
- A line that's empty, or has only spaces and tabs, gets no reply and changes nothing. So before a hello, it neither restarts the minute that the client has, nor secures its place on a full server.
- When a named client's connection is to end, its name is freed once the last line is written, but the connection counts toward the 256 until the client's system has taken that line. After `too_slow` it counts until the client closes it, or has been silent for 5 seconds when a newcomer needs its place. Whatever the client sends meanwhile is ignored.
- A client's commands wait while the server can't write to it. So one that sends a long script has to read as it goes, or both sides wait for good.
- A client that closes just its sending side gets the replies to what it had sent, and is then disconnected. It can't go on listening.
- `waits` and `clashes` each wait for 16 MB of memory if the server is short of it, and end the connection with `server_full` if that doesn't come free in about 30 seconds.
- Nothing is saved. Restart the server to get a new clock and empty reports.
