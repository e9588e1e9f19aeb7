# Virtual Tractor Bus

This server lets you test a tractor's programs and its implements' programs together, without the machines. It behaves like the wire that they share. Each program connects over TCP, sets masks for the frames that it wants to hear, and offers frames of its own. Time passes only when a client advances the test clock. The waiting frame with the lowest identifier then wins the wire, and is copied to every listener whose masks match it. The server also reports the load on the bus, each identifier's worst wait, and the senders that clash over an identifier.

## Running it
Build the server, and start it.

    stet build
    tmp/main --listen 127.0.0.1:9000

The wire runs at 250,000 bits a second, and `--bitrate` takes any other rate that divides 1,000,000. There's no sign-in, so listen only where you trust every caller. Nothing is saved, so a restart gives you a new clock and empty reports.

Now open three more terminals, to play a sprayer, a tractor and a test, and run `nc 127.0.0.1 9000` in each. The first column below names the terminal. Type what follows each `>`, and the other lines come back.

    sprayer > hello sprayer
    sprayer   ok
    sprayer > filter 00FE4800:03FFFF00
    sprayer   ok
    sprayer > send 18CB0080#0A
    sprayer   ok
    tractor > hello tractor
    tractor   ok
    tractor > send 0CFE48F0#E803000000000000
    tractor   ok
    test    > hello test
    test      ok
    test    > filter 0:0
    test      ok
    test    > advance 1000
    test      frame 0 524 tractor 0CFE48F0#E803000000000000
    test      frame 1 824 sprayer 18CB0080#0A
    test      ok 1000
    sprayer   frame 0 524 tractor 0CFE48F0#E803000000000000
    test    > load
    test      ok 82.40% busy 824 of 1000 waiting 0
    test    > waits
    test      wait 0CFE48F0 worst 0 waiting 0
    test      wait 18CB0080 worst 524 waiting 0
    test      ok

The sprayer offered its frame first, but the tractor's went first because its identifier is lower.

## The protocol
Each command is a line, and a line that's empty or has only spaces and tabs is ignored. Identifiers, masks and data are in hex, and times are in microseconds of the test clock. Every reply ends with a line that begins with `ok`, or with `error CODE` and an explanation.

| Command | What it does |
|-|-|
| `hello NAME` | Comes first, and takes a name that no other connection has: 1 to 32 letters, digits, dots, hyphens and underscores. |
| `filter ID:MASK …` | Replaces your filters with up to 32 new ones. You hear a frame if its identifier agrees with some ID at every bit that's set in its MASK. You start with none, and hear nothing. `filter 0:0` hears everything. |
| `echo on`, `echo off` | Says whether you hear your own frames, which still have to match a filter. It starts off. |
| `send ID#DATA` | Offers a frame, with an identifier up to `1FFFFFFF` and 0 to 8 bytes. |
| `withdraw ID` | Takes back all your waiting frames with just that identifier, and replies `ok COUNT`, which may be 0. Nobody hears them, and their places in the queue are free at once. It's too late for a frame that's already on the wire. |
| `advance TIME` | Moves the clock on by that much, and replies `ok NOW`. |
| `lockstep on`, `lockstep off` | Joins or leaves lockstep, which is described below. You start out of it. |
| `wake TIME`, `wake off` | In lockstep, sets, replaces or clears your one alarm, which rings once. TIME is a clock reading that's later than now. |
| `done` | Ends your turn. |
| `who` | Replies `ok NAME` for whoever has the turn, or just `ok`. |
| `halt` | Brings the end of any unfinished advance forward to now, and replies `ok NOW`. Turns that are already due are still taken. |
| `time` | Replies `ok NOW`. |
| `load` | Replies `ok PERCENT% busy TIME of NOW waiting FRAMES`, counted from time 0 and rounded down. |
| `waits` | Gives `wait ID worst TIME waiting FRAMES` for each identifier, lowest first. A wait runs from the offer until the frame wins the wire or is withdrawn, or until now if it's still waiting. |
| `clashes` | Gives `clash ID ties COUNT senders NAME …` for each identifier that more than one sender has offered, even in frames that were then withdrawn. A tie is a frame that was offered while another sender's frame with that identifier was waiting. |

When a frame ends, its listeners are sent `frame NUMBER END SENDER ID#DATA`. NUMBER counts all the frames on the wire from 0, and is the same for everyone.

- **A frame takes 67 bits, and 8 more for each byte.** At the default rate, that's 268 to 524 µs.
- **A contest is held only as the clock moves on.** So frames that are offered at one time all compete, in whatever order they arrived. Frames with the same identifier go in the order that they were offered.
- **An `ok` comes after all your frames that had ended by then.** So to be sure that you've heard everything, send `time` and read up to its reply. A test should likewise wait for each `send` to be answered before it advances the clock from another connection.
- **An error changes nothing.** The connection stays open, unless the error came before a successful hello, or is `unknown_command`, `line_too_long`, `too_slow` or `server_full`. A line that isn't UTF-8 is an unknown command, whatever it begins with. src/refusal.stet lists the codes. If the connection breaks before any reply, the command may or may not have taken effect.

## Limits
| Limit | Error beyond it |
|-|-|
| 256 waiting frames for each sender | `queue_full` |
| 8,192 waiting frames in all | `bus_full` |
| 50,000 different pairs of an identifier and a sender | `too_many_identifiers` |
| A listener 100,000 frames behind the wire | `too_slow` |
| 256 connections | `server_full` |
| 1,024 bytes in a line | `line_too_long` |
| 10^15 µs on the clock | `end_of_time` |

`too_slow` counts all the frames on the wire, even those that your masks don't match.

A client with a name may stay silent for good, and may stop reading for as long as it likes, as a program at a breakpoint does. It keeps its name, and the clock waits for it only in its turn or its own advance. When it reads again it gets all that it's owed, in whole lines. If it has fallen past the limit, those lines have no gap, and end with `error too_slow`. The one exception is when memory is short, which is described under Memory.

A client that takes a minute to begin its hello, or stops for a minute in the middle of a line, is disconnected with no error, and output that it hasn't read may be cut short.

A `send` or a `withdraw` slows as the queue grows, to about 30 µs on a full bus.

## Lockstep
The clock waits for a program that's in lockstep. If your programs act only in their turns, you get the same frames at the same times, however slowly they answer and however you split the time into advances.

Here the tractor sends its speed every 100 ms, and the sprayer answers it. Each has said hello.

    tractor > lockstep on
    tractor   ok
    tractor > wake 100000
    tractor   ok
    sprayer > filter 00FE4800:03FFFF00
    sprayer   ok
    sprayer > lockstep on
    sprayer   ok
    test    > filter 0:0
    test      ok
    test    > advance 150000
    tractor   turn 100000
    tractor > send 0CFE48F0#E803000000000000
    tractor   ok
    tractor > wake 200000
    tractor   ok
    tractor > done
    tractor   ok
    test      frame 0 100524 tractor 0CFE48F0#E803000000000000
    sprayer   frame 0 100524 tractor 0CFE48F0#E803000000000000
    sprayer   turn 100524
    sprayer > send 18CB0080#0A
    sprayer   ok
    sprayer > done
    sprayer   ok
    test      frame 1 100824 sprayer 18CB0080#0A
    test      ok 150000

The answer ends 300 µs after the speed frame, however long you take to type it.

- **You're due a turn when a frame that you hear ends, or your alarm rings.** Both at once make one turn. The clock stops before the next contest, so the frames that you send in the turn compete. An alarm may ring while a frame is on the wire.
- **Clients that are due together go one at a time, in byte order of name.** You're sent `turn NOW` after your frames up to then, and never inside a reply. A turn has no time limit, and the `ok` to your `done` comes before anything later.
- **Leaving lockstep or disconnecting ends your turn,** and drops your alarm and any turn due. Your frames stay.
- **An advance replies once the clock has reached its end and the turns due then are over.** Its client's later commands wait for that, and another client's `advance` gets `clock_busy`. Every other command is answered at the time that the clock has reached. A client in lockstep would wait for itself, so its `advance` gets `in_lockstep`.
- **An advance may carry any number of frames.** It waits for its own client to read them, so read as it goes. It waits for no other listener. If the server finds that client's connection broken, that's a `halt`.
- **A test that's killed during its advance, and hears no frames, may keep its name and the clock** until someone sends `halt`. The server has written nothing that would show it gone.

## Memory
If you limit the server's memory, give it at least 64 MB. That's enough with up to 100 programs paused, even with the bus, the reports and the connections all at their limits. Three loads need more. The server can use only about three quarters of its limit, which these figures allow for.

| Load | Give it | Measured |
|-|-|-|
| Over 100 programs paused at once | 128 MB | 254, each with frames and a long script waiting, used 62 MB. |
| Programs that stay paused past `too_slow`, each with thousands of frames to read before the `ok` to its own `advance` or other change | 1.5 MB more for each | 100, each behind its own advance of a full bus, used 80 MB. 25 fitted in 64 MB. |
| Long `waits` or `clashes` replies that are left unread at once, and differ from each other all the way through | 3.5 MB more for each | 100 replies of 47,501 rows, with every 23rd row changed between them, used 206 MB. Replies that differ in only a few places share their memory. |

With less memory than is asked for here, a paused client may lose its connection. While another client's report is waiting for memory, the server drops a client that has a `waits` or `clashes` reply of over 64 KB still to read, and has read nothing for 2 seconds. That client gets no error, and its last line may be cut short. Reading at under about 200 KB a second can look like reading nothing.

## What's proved
`stet prove` proves these rules for every input and any length of run.
- **The contest.** As the clock runs, the lowest waiting identifier always goes next, and frames with one identifier keep their order. Each frame starts as soon as the wire is free, and holds it for just its own length.
- **No interruption.** Nothing changes a frame or its times once it has won the wire, and no two frames overlap.
- **No loss.** Every accepted frame has won the wire once, is still waiting or was withdrawn, and no frame is made up. A frame is refused just at the limits of 256 for a sender, 8,192 in all and 50,000 pairs.
- **Withdrawing.** A withdrawn frame never wins the wire, so nobody hears it. A `withdraw` takes and counts just the waiting frames that have that identifier and were sent under your name. The rest keep their order.
- **One order.** All listeners read one history of the latest 100,000 frames that have ended, in the wire's order. You start at its end, with no filters and echo off, and never skip or repeat a frame. Your frames stop, with no gap, if you fall further behind than it reaches. Telling you `too_slow` then is only tested.
- **Masks and echo.** You're sent just the frames that match your masks, and your own only if echo is on. No command but `filter` and `echo` changes those settings, and they do so only after you've been sent the earlier frames.
- **An error changes nothing.** A command that's refused, or gets `too_slow` in place of its reply, leaves the bus as it was. A command changes the bus only if all the frames that come before its `ok` are still there to send. That the `ok` then reaches its client is only tested.
- **Turns.** The clock never moves while a turn is due or unfinished. It stops at each alarm, at the end of each frame that a client in lockstep hears, at the end of its advance, and nowhere else. Just the clients that heard that frame or whose alarm rang are then due, once each and in order of name. A turn lasts until its client is done or leaves, and nobody has two at one time. Telling the client of its turn is only tested.
- **The load** is the sum of the times that frames have spent on the wire, and is never over 100%.
- **Worst waits.** Every identifier that was offered has one row, and no other has. It gives the longest wait of any of its frames, whether ended, on the wire, withdrawn or still waiting, and how many are waiting.
- **Clashes.** An identifier has a row just if two senders have offered it, and the row names each of its senders once, and nobody else. A tie is counted just when another sender's frame with that identifier is waiting, and the row adds up its senders' ties.
- **Names.** The bus refuses a name just while it's taken, and freeing one frees no other.
- **No change crashes the server,** unless a count of frames or ties passes 2^56. Working out the load never crashes either. Elsewhere, any sum or lookup that the compiler can't prove safe is checked on every call, and a check that failed would end just that connection.

The proofs begin once a command has been read, and end before a reply is put into words. They take Stet's library as given, including its sockets. They don't cover running out of memory, which can end a connection with no reply, even after its command has taken effect.

## What's only tested
`stet test --scripts` runs all the tests.

**The wording of lines** is tested over the full range of identifiers, masks and times, in src/protocol.tests.

**What happens on a connection** is tested in src/scenes/, which runs the whole server on a simulated network, often with clients that act at the same time. Only those tests show the following.
- Each command reaches the right rule or report, and gets the right reply or error code. A listener that's behind first gets all the frames that had ended, under its old settings.
- A listener is woken when a frame ends, a name is freed when its connection ends, blank lines are ignored, and the timeouts hold.
- A paused client is kept, holds nobody up and gets its last lines however its connection ends. A client goes on hearing frames while its report waits for memory.
- In lockstep, the clock goes by a client's latest settings, and `turn` is sent once and in its place. Programs get the same frames at any pace, however the time is split.
- An advance goes on after its turns, waits for its own client, and is halted by a broken connection or a shutdown.
- The whole server agrees with the plain model in src/model.tests, which ticks one microsecond at a time.

**The largest loads and the promise of 64 MB** are tested by the scripts in test/, which run the built program on real sockets. They fill the bus, the reports and the connections, put 255 clients in lockstep, and pause 100 clients with reports unread. They also show that a client which has closed gives up its place.

NOTES.md has the rules that must always hold, and the finer choices that were made where SPEC.md is silent.
