# Reviews

## 2027-01-07, at ce99c49
I found three bugs. Each needs a limit on the server's memory, at a size that README.md says is enough. I found none in the contest, the masks, lockstep, withdrawing or the reports' figures.

### Bugs, worst first
Each begins on a fresh `STET_MEMORY=64M tmp/main`, and every client has said hello. A round is one client sending 250 frames of 8 bytes and `advance 131000`, and reading the replies.

**1. Programs that never pause are cut off with no error, after their `send` has taken effect.**
- Input: 100 clients connect, with names of 32 characters. One runs 400 rounds. Each then sends `filter 0:0` and `echo on`, and 32 of them send `send 7#0011223344556677` 256 times, and all those replies are read. The first client sends `advance 9000000`, and within a millisecond the other 99 each send `send 8#`. All read as fast as they can.
- Right answer: each gets 8,192 frames and its `ok`. Nobody is paused or past a limit, so README.md asks for only 64 MB. NOTES.md says that a `send` that takes effect gets its `ok`, and rule 7 says that a listener hears every frame or is told `too_slow`.
- What it did: in four runs of four, 4 to 27 clients had their connections ended within half a second, with no frame, `ok` or error. `load` then showed `waiting 99`, so every `send` had taken effect, and a program that tried again would send its frame twice. With 256 clients it dropped 37 to 100. With `withdraw 7` in place of `send 8#`, it dropped 26 of 100 in one run of three.
- It didn't happen in 128 MB, with no limit, or with `time` in place of `send 8#`.

**2. Five paused programs get an attentive listener thrown off as `too_slow`.**
- Input: `t` runs 200 rounds over 50,000 different identifiers, and 200 more under one of them. `v` sends `filter 0:0`. Five other clients each send `waits`, and stop reading. After 0.2 seconds, `v` sends `clashes` and keeps reading, while `t` runs 800 more rounds.
- Right answer: `v` gets its `ok` and every frame. It never stopped reading, and rule 8 in NOTES.md says that a paused program holds up no other client.
- What it did: in three runs of three, `v` was sent nothing for 4 seconds, and then just `error too_slow`. It heard none of the frames. The same happened in 128 MB with 100 paused.
- It didn't happen with four paused, or with no limit.

**3. Paused programs get another client's report refused with `server_full`, which ends its connection.**
- Input: as in bug 2, but 100 clients send `waits` and stop reading, and `t` runs no more rounds.
- Right answer: `v`'s `clashes` gets `ok`, which is the whole report here. The bus is empty and there are 102 connections, so README.md asks for 128 MB only with over 100 paused. NOTES.md lets paused clients cause `server_full` only with less memory than that.
- What it did: in three runs of five, `v` waited 31 to 33 seconds and got `error server_full`. So it did in the one run with 90 paused. Where it got its `ok`, that took 16 to 37 seconds with 50 to 100 paused, and 29 seconds in 128 MB with 200.

### For the owner to decide
README.md or NOTES.md allows each of these. I saw each, and it could hurt a user.
- **A killed test runs on.** `test`, with no filter, sent a long `advance` and closed during the first turn. The clock was still running 3,000 turns later. A new `hello test` got `name_taken`, and another's `advance` got `clock_busy`, until someone sent `halt`.
- **A breakpoint in the middle of a line loses the turn.** A client in its turn wrote `send 5#01` without the line ending, and paused for 65 seconds. It was dropped, and the advance got a plain `ok`, so the test can't tell that a program was missing. Two spaces with no line ending also cost a client its connection.
- **`waits` understates how long a program that withdraws was starved.** A sensor replaced its reading every 20 ms while an upload held the wire for 134 ms. Its row said `worst 20000`.
- **`ok 0` from `withdraw` doesn't mean that no old frame is still to come.** One that's already on the wire is heard afterward.
- **One program can use up the 50,000 pairs for everyone,** without a frame going out. After one had sent and withdrawn 50,000 identifiers, a new program's first `send` got `too_many_identifiers`. Only a restart helps.
- **Whoever takes a name can withdraw the frames that were left under it.** That's all that "only I" means in rule 13.
- **A paused client with a long report unread may be reset with no error** when memory is short. Five of eight were, in 64 MB. And a client that closes while its report waits for memory gets `name_taken` when it comes back.

### What else I tried, and found right
All of it ran against the built program, on real sockets.
- 300,000 random commands from seven clients at four bitrates, compared line by line with a model that I wrote for this review. They mixed ties, withdrawals, masks, echo, turns, halts and reconnections, with alarms and advances that end just as a frame does.
- Eight clients' 32,000 withdrawals racing with advances. Each frame was withdrawn or heard once, and never both.
- Numbers past 32 and 64 bits, 900 leading zeros, signs, tabs, CR LF, bytes that aren't UTF-8, lines of 1,024 and 1,025 bytes, the clock's last time, and commands before a hello.
- Pauses of 11 minutes: 20,000 frames behind, past the limit, after closing the sending side, and in a turn with a command queued behind the advance.
- Up to 30 senders at full speed beside a listener, two million withdrawals with no growth in memory, and 100 paused listeners with short reports unread in 64 MB.
- 500 reconnections to a full server, and SIGTERM during a turn.
