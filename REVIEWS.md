# Reviews

## 2027-01-07, a second review, at 986c0cc
I found three more bugs. Like the first review's, each needs a limit on memory that README.md says is enough. But here nobody is paused or has more than a few frames to read, and the first bug also appears in 128 MB. With no limit on memory, I found none.

### Bugs, worst first
Each begins on a fresh `STET_MEMORY=64M tmp/main`, and every client reads its replies at once. A round is `test` sending 250 frames of 8 bytes and `advance 131000`. To crowd the bus, 31 clients each send `send 1FFFFFFF#` 250 times, which leaves it under its limit.

**1. On a crowded bus, programs in lockstep are cut off as they take turns, and the advance may still reply `ok`.**
- Input: `test` runs 400 rounds. 100 clients each send `filter 1:1FFFFFFF` and `lockstep on`, and 31 of them crowd the bus. `test` sends `send 1#` 20 times, and `advance 5360`. Each client answers each `turn` at once, with just `done`.
- Right answer: each hears 20 frames and gets 20 turns. By rules 3 and 9 in NOTES.md, a listener gets every frame and no turn is skipped. Nobody is paused, so README.md asks for only 64 MB.
- What it did: in four runs of four, 14 clients lost their connections with no error, and only 1,734 of the 2,000 turns were given. `test` got a plain `ok 52405360`, so it can't tell that programs were missing.
- With 150 or 255 clients it needs no rounds first. 24 to 134 were dropped, and so was `test`, with no reply (six runs of six). With 255 clients and the rounds, a half-full bus was enough. **In 128 MB,** 255 clients on a crowded bus lost `test` in three runs of three, and 39 others in the two that had the rounds.
- It didn't happen with 80 clients, or with 255 in 192 MB or with no limit.

**2. On a crowded bus, a quick run of `hello`, `send` or `withdraw` from different clients gets the later ones reset.**
- Input: 31 clients crowd the bus and disconnect. New clients then connect one after another. Each says hello, reads its `ok` and stays. The clock never moves, and nobody has a filter.
- Right answer: each gets `ok`, up to the 256 connections that README.md allows.
- What it did: the 122nd was reset with no reply, not even `server_full`. After 400 rounds it was the 81st. Each happened in three runs of three. A hello worked again 20 seconds later.
- Clients that are already there fare the same. After 400 rounds, 100 said hello, the bus was crowded, and each in turn sent `send 9#` and read its reply. 21 were reset with no error, in every run, and their frames weren't accepted. With `withdraw 9`, 12 were reset.
- It didn't happen with `time`, or with 0.1 seconds between the sends. 250 hellos all worked in 128 MB.

**3. With many programs in lockstep, nobody can get `waits` or `clashes`, though nobody is paused.**
- Input: `test` runs 196 rounds over 49,000 different identifiers. 250 clients each set 32 filters that match none of the frames and send `lockstep on`, and 31 of them crowd the bus. `test` runs 400 more rounds under one identifier, and sends `clashes`.
- Right answer: its one `clash` row and `ok`. NOTES.md allows `server_full` when memory is short, but README.md says that 64 MB is enough unless over 50 programs are paused.
- What it did: in five runs of six, `test` waited 30 seconds, got `error server_full` and was disconnected. A new client's `waits` then got the same, so the run's reports couldn't be had. In three of those runs, the server had first been left idle for a minute.
- It didn't happen with 100 clients. Nor did a like run of `waits` fail in 128 MB, or with the clients out of lockstep.

### For the owner to decide
I saw each of these with no limit on memory. Each could fairly be meant, and could hurt a user.
- **`too_slow` counts frames that the client would never hear.** A paused listener whose mask matched 20,000 of 200,000 frames got 7,975 of them, and then `too_slow`. A client with no filter at all, paused with a long `waits` unread while 100,250 frames passed, was told that it "would have missed frames" and disconnected.
- **A byte that isn't UTF-8 ends the connection, even in the argument of a known command.** `withdraw 5` followed by the byte E9 got `unknown_command`, where the ticket gives `bad_identifier` for a malformed ID and keeps the connection. So did a `send` whose data was the raw bytes E8 03, though 01 03 got `bad_frame`.

### What else I tried, and found right
All of it ran against the built program, on real sockets.
- Eight programs in lockstep that send, withdraw and change their masks in their turns, beside four clients that advance, halt, join lockstep and are killed at random. In eight runs of about 17,000 turns, the frames and turns were just those of one quiet advance.
- A listener's own commands during full-speed traffic from up to 30 senders. They were answered within 11 ms.
- Up to 250 clients asking for the longest reports at once, in 64 MB and with no limit, and reports polled during traffic. With no limit, a paused client kept its unread report through 250 others' `clashes`.
- The minute allowed in the middle of a line: lines that always straddle two writes, half a line finished before or after a 75-second pause with up to 75,000 frames unread, and the server itself stopped for 75 seconds.
- SIGTERM during a script of thousands of short advances. The clock never ran past a program's alarm without it.
- The time for a turn with up to 255 clients and 32 filters each, which stayed under a millisecond, and 5,000 connections that came and went on a crowded bus.
- Bad bitrates and addresses, IPv6, a second server on the same port, an HTTP request, and a script that closes without reading its replies.

## 2027-01-07, at ce99c49
I found three bugs. Each needs a limit on the server's memory, at a size that README.md says is enough. I found none in the contest, the masks, lockstep, withdrawing or the reports' figures.

### Bugs, worst first
Each begins on a fresh `STET_MEMORY=64M tmp/main`, and every client has said hello. A round is one client sending 250 frames of 8 bytes and `advance 131000`, and reading the replies.

**1. Programs that never pause are cut off with no error, after their `send` has taken effect.**
- Input: 100 clients connect, with names of 32 characters. One runs 400 rounds. Each then sends `filter 0:0` and `echo on`, and 32 of them send `send 7#0011223344556677` 256 times, and all those replies are read. The first client sends `advance 9000000`, and within a millisecond the other 99 each send `send 8#`. All read as fast as they can.
- Right answer: each gets 8,192 frames and its `ok`. Nobody is paused or past a limit, so README.md asks for only 64 MB. NOTES.md says that a `send` that takes effect gets its `ok`, and rule 7 says that a listener hears every frame or is told `too_slow`.
- What it did: in four runs of four, 4 to 27 clients had their connections ended within half a second, with no frame, `ok` or error. `load` then showed `waiting 99`, so every `send` had taken effect, and a program that tried again would send its frame twice. With 256 clients it dropped 37 to 100. With `withdraw 7` in place of `send 8#`, it dropped 26 of 100 in one run of three.
- It didn't happen in 128 MB, with no limit, or with `time` in place of `send 8#`.

**2. Five paused programs get an attentive listener thrown off as `too_slow`.**
- Input: `t` runs 200 rounds over 50,000 different identifiers, and 200 more under one of them. `v` sends `filter 0:0`. Five other clients each send `waits`, and stop reading. After 0.2 seconds, `v` sends `clashes` and keeps reading, while `t` runs 800 more rounds.
- Right answer: `v` gets its `ok` and every frame. It never stopped reading, and rule 8 in NOTES.md says that a paused program holds up no other client.
- What it did: in three runs of three, `v` was sent nothing for 4 seconds, and then just `error too_slow`. It heard none of the frames. The same happened in 128 MB with 100 paused.
- It didn't happen with four paused, or with no limit.

**3. Paused programs get another client's report refused with `server_full`, which ends its connection.**
- Input: as in bug 2, but 100 clients send `waits` and stop reading, and `t` runs no more rounds.
- Right answer: `v`'s `clashes` gets `ok`, which is the whole report here. The bus is empty and there are 102 connections, so README.md asks for 128 MB only with over 100 paused. NOTES.md lets paused clients cause `server_full` only with less memory than that.
- What it did: in three runs of five, `v` waited 31 to 33 seconds and got `error server_full`. So it did in the one run with 90 paused. Where it got its `ok`, that took 16 to 37 seconds with 50 to 100 paused, and 29 seconds in 128 MB with 200.

### For the owner to decide
README.md or NOTES.md allows each of these. I saw each, and it could hurt a user.
- **A killed test runs on.** `test`, with no filter, sent a long `advance` and closed during the first turn. The clock was still running 3,000 turns later. A new `hello test` got `name_taken`, and another's `advance` got `clock_busy`, until someone sent `halt`.
- **A breakpoint in the middle of a line loses the turn.** A client in its turn wrote `send 5#01` without the line ending, and paused for 65 seconds. It was dropped, and the advance got a plain `ok`, so the test can't tell that a program was missing. Two spaces with no line ending also cost a client its connection.
- **`waits` understates how long a program that withdraws was starved.** A sensor replaced its reading every 20 ms while an upload held the wire for 134 ms. Its row said `worst 20000`.
- **`ok 0` from `withdraw` doesn't mean that no old frame is still to come.** One that's already on the wire is heard afterward.
- **One program can use up the 50,000 pairs for everyone,** without a frame going out. After one had sent and withdrawn 50,000 identifiers, a new program's first `send` got `too_many_identifiers`. Only a restart helps.
- **Whoever takes a name can withdraw the frames that were left under it.** That's all that "only I" means in rule 13.
- **A paused client with a long report unread may be reset with no error** when memory is short. Five of eight were, in 64 MB. And a client that closes while its report waits for memory gets `name_taken` when it comes back.

### What else I tried, and found right
All of it ran against the built program, on real sockets.
- 300,000 random commands from seven clients at four bitrates, compared line by line with a model that I wrote for this review. They mixed ties, withdrawals, masks, echo, turns, halts and reconnections, with alarms and advances that end just as a frame does.
- Eight clients' 32,000 withdrawals racing with advances. Each frame was withdrawn or heard once, and never both.
- Numbers past 32 and 64 bits, 900 leading zeros, signs, tabs, CR LF, bytes that aren't UTF-8, lines of 1,024 and 1,025 bytes, the clock's last time, and commands before a hello.
- Pauses of 11 minutes: 20,000 frames behind, past the limit, after closing the sending side, and in a turn with a command queued behind the advance.
- Up to 30 senders at full speed beside a listener, two million withdrawals with no growth in memory, and 100 paused listeners with short reports unread in 64 MB.
- 500 reconnections to a full server, and SIGTERM during a turn.
