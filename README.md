# Midway

A TCP server that lets many callers share one pass through a huge file. A few reading positions circle the file on a simulated disk. A newcomer joins one wherever it is, and collects the beginning on the next lap. Slow callers are moved to a group of their own speed, and groups that draw close are merged.

## Running it

    stet build
    stet build src/fetch/main.stet -o tmp/fetch

    head -c 500000000 /dev/urandom > tmp/dump
    tmp/main --listen 127.0.0.1:9000 --file tmp/dump &
    sleep 1; tmp/fetch --from 127.0.0.1:9000 --into tmp --name early &
    sleep 1; tmp/fetch --from 127.0.0.1:9000 --into tmp --name late
    cmp tmp/dump tmp/late
    bash -c 'exec 3<>/dev/tcp/127.0.0.1/9000; echo stats >&3; sed /^end/q <&3'

`fetch` checks each block, and carries on where it was if the connection is lost. It writes NAME.part, and renames that when it's whole. SIGTERM stops the server, which logs how many reads were shared.

| Server option | Default | |
|-|-|-|
| `--block-size` | 65536 | Bytes in a block, up to 16 MiB |
| `--max-positions` | 4 | Reading positions that may be open at once, up to 256 |
| `--max-buffered` | 1024 | Blocks buffered in all. Each position gets an equal share, of at least two |
| `--max-unconfirmed` | 16 | Blocks that a caller is sent ahead of its answers |
| `--max-lag` | 2s | How long a group may wait for a stalled or much slower caller |
| `--seek-time` | 8ms | How long the simulated disk takes to move its arm |
| `--disk-rate` | 150000000 | Bytes that the simulated disk reads in a second |

## The protocol

Each message is a line of at most 256 bytes. Blocks are numbered from 0.

| The caller says | |
|-|-|
| `info` | The reply is `file SIZE BLOCK_SIZE BLOCKS VERSION`. Only resume if that's as it was |
| `stats` | The reply is the counts below, a line for each open group, and `end` |
| `have FIRST LAST` | It already has these blocks, both included. This may be repeated, and has no reply |
| `join` | The download begins. From here on, the caller only says `ok` or `again` |
| `ok N` | Block N arrived whole |
| `again N` | Block N was damaged. It's sent again, perhaps on the next lap |

| The server says | |
|-|-|
| `block N SIZE CRC` | SIZE bytes follow, which belong at N × BLOCK_SIZE. Blocks come in any order. CRC is eight hex digits: zlib's CRC-32 of N as eight big-endian bytes, followed by the block |
| `done` | Every block is confirmed. The connection closes |
| `error WORD` | The connection closes. WORD is `bad_line`, `bad_range`, `not_awaited` (that block needed no answer), `silent`, `full` or `stopping` |

| Count | |
|-|-|
| `blocks_read`, `seeks` | What the disk has done |
| `reads_shared` | Blocks that were read once and sent to two or more different callers |
| `blocks_sent` | What the disk would have read with no sharing |
| `finished`, `left_behind`, `moves`, `merges` | Downloads completed, times that a group stopped waiting for a caller, callers moved, and groups merged |
| `callers`, `positions`, `buffered` | How many there are now |

## What's proved

These are about the carousel (src/carousel.stet), which makes every decision.

- It never hands a caller a block that the caller has confirmed, or had when it joined. Only that caller's own `ok` confirms a block, and nothing takes that back.
- A download is complete only when every block is confirmed. Moves, merges and reads lose no caller, and don't change which blocks any caller has or wants.
- Each time the groups are rebalanced, none with an idle member is left waiting for a caller who has confirmed nothing for the allowed lag. Timing that silence, rebalancing promptly and then reading on are only tested.
- The positions, and the blocks in their buffers, never exceed the limits. That counts the room reserved for a read. It doesn't count the one block that each connection may still be writing to its socket.
- No index, sum or division in the server's own code can fail, apart from counters that go up by one. A few assumptions, such as that a caller's id isn't used after it leaves, are checked at run time.

## What's only tested

- That every caller who keeps answering does finish, that the right callers are moved and merged, and that the counts are right (src/crowd.tests plays generated crowds, and keeps its own books).
- That the connections send what the carousel hands them, with the right bytes, numbers and checksums, as well as timeouts, shutdown and a file that changes (src/main.tests).
- All of `fetch` (src/fetching.tests).
- 300 callers on real sockets, the largest block, and the end of a terabyte file (test/run.stet).
