# Measurements
Build a benchmark with `stet build`, since `stet run` doesn't optimize.

## Usual calls
bench/server.stet runs a busy server's load on 10,000 queues. These times include making up the load,
and no system calls. They're from a shared machine, which was nearly twice as fast when it was quiet.

| Part of the load | Time |
|-|-|
| 40 million replies of six pieces, with short writes, and 1 in 20 canceled | 9.2 s |
| 3 million updates replaced, on a stalled connection that holds 1,000 | 0.22 s |
| The same, on one that holds 100,000 | 0.77 s |
| 1,000 messages on every connection | 0.15 s |

Its peak memory is 29 MiB without the pool of bodies, and 728 MiB with it. bench/main.stet times one
queue alone:

| A reply of three short headers, and | Time for each reply |
|-|-|
| no body, one reply to a write | 55 ns |
| no body, 16 replies to a write | 20 ns, where copying into one list takes 2 |
| the same, with a tag and a receipt for each | 50 ns |
| a 4 KiB body | 50 ns, where copying into one list takes 115 |
| a 1 MiB body | 50 ns, where copying into one list takes 270,000 |
| no body, a million queued and 3 in 4 canceled at random | 180 ns |
| no body, 10,000 queued and the oldest shed for each | 260 ns, or 360 behind one that's partly sent |

## The slowest calls
Closing the holes takes roughly 50 ns for each message that stays, and 0.3 ms for each copied MB. With
no holes, a call sometimes moves the records of those messages, at roughly 5 ns each. A `shed` that
cancels many messages at once takes roughly 200 to 500 ns for each.

| The slowest call, in bench/slowest.stet | 10,000 updates of 100 bytes kept | A million kept |
|-|-|-|
| Shedding after each update, with no holes | 0.1 ms | 5 ms |
| Shedding or canceling behind a message that can't be shed | 2 ms | 30 to 100 ms |
| With no such message, and every other update canceled by hand | 2 ms | 30 to 100 ms |
| Shedding them all at once | 2 to 5 ms | 250 to 550 ms |
