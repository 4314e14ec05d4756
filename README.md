# Midway

A TCP server that lets many callers share one pass through a huge file, or through each file in a folder. A few reading positions circle the file on a simulated disk. A newcomer joins one wherever it is, and collects the beginning on the next lap. Slow callers are moved to a group of their own speed, and groups that draw close are merged.

## Running it

    stet build
    stet build src/fetch/main.stet -o tmp/fetch

    head -c 500000000 /dev/urandom > tmp/dump
    tmp/main --listen 127.0.0.1:9000 --file tmp/dump &
    sleep 1; tmp/fetch --from 127.0.0.1:9000 --into tmp --name early &
    sleep 1; tmp/fetch --from 127.0.0.1:9000 --into tmp --name late
    cmp tmp/dump tmp/late
    bash -c 'exec 3<>/dev/tcp/127.0.0.1/9000; echo stats >&3; sed /^end/q <&3'

`fetch` checks each block, and carries on where it was if the connection is lost, or if you run it again. It writes NAME.part, and renames that when it's whole. SIGTERM stops the server, which logs how many reads were shared. If the `--file` is written to, the server logs that and exits with 1 within two seconds.

| Server option | Default | |
|-|-|-|
| `--file`, `--folder` | | What to serve. Give exactly one |
| `--block-size` | 65536 | Bytes in a block, up to 16 MiB |
| `--max-positions` | 4 | Reading positions that may be open at once, up to 256 |
| `--max-buffered` | 1024 | Blocks in memory in all. Each position gets an equal share, of at least two |
| `--max-unconfirmed` | 16 | Blocks that a caller is sent ahead of its answers |
| `--max-lag` | 2s | How long a group may wait for a stalled or much slower caller |
| `--max-hold` | 5s | How long a file may keep its position while another waits |
| `--seek-time` | 8ms | How long the simulated disk takes to move its arm |
| `--disk-rate` | 150000000 | Bytes that the simulated disk reads in a second. A short block takes as long as a whole one, so large blocks slow a folder of small files |

Each caller takes two bits of memory for each block of the file, so give a huge file large blocks. If the file would have more than 67,108,864, the server exits with 2 and names the smallest block size that would do. None does for a file over 1 PiB. Finding a caller's next block searches its position's buffer, so a share of more than a few thousand blocks slows the server. So can thousands of callers, even waiting ones, if blocks are so small or the disk so fast that a read takes under about two milliseconds.

### A folder

    mkdir -p tmp/site tmp/copies; cp tmp/dump tmp/site/posts.7z; echo hello > tmp/site/readme
    tmp/main --listen 127.0.0.1:9001 --folder tmp/site &
    sleep 1; tmp/fetch --from 127.0.0.1:9001 --list
    tmp/fetch --from 127.0.0.1:9001 --into tmp/copies --get readme
    tmp/fetch --from 127.0.0.1:9001 --into tmp/copies --all

At start-up the server takes the regular files directly in the folder whose names are 1 to 100 ASCII letters, digits, `.`, `_` or `-`, and neither begin with `.` nor end with `.part`. It logs and skips the rest, including links. It exits with 2 if that leaves none or over 1,000, or if one has too many blocks. It keeps each file open, so allow for them in its limit on open files.

A file that's written to or can't be read is withdrawn, and its callers get `error no_file`. A read that fails gets four tries, between which the file rests, and the others have the disk and any position of its that they need. Once none is left, the server exits with 1.

The files share the disk and every limit, and going from one to another is a seek. A file that needs a position when none is free waits in line, and its callers stay connected. While any file waits:
- A file with several positions gives one up, and those callers move to another of its groups.
- Otherwise the file that has had its position longest gives it up after `--max-hold`, and goes to the back. It first finishes its read, and callers who are keeping up have `--max-lag` to take those blocks.
- A file whose callers have all been stalled for `--max-lag` gives up its position. It stays out of line until one confirms a block or has nothing left to answer for, or a newcomer joins.

A stall only shows once a file has a position, so each stalled file ahead of yours in line may cost you a `--max-lag`.

| `fetch` option | |
|-|-|
| `--list` | Prints each name and size. It needs no `--into` |
| `--get NAME` | Saves that file, under its own name unless `--name` is given |
| `--all` | Saves every file first listed, one at a time. It next takes the one with the most callers, and the first by name on a tie. If a file is withdrawn or changes, it saves the others, and then names it and exits with 1 |

A folder needs one of these, and a `--file` server takes none. `fetch` exits with 1 at once if that's wrong, if the file isn't there or if a name breaks the rule above. Two of them together, or `--all` with `--name`, exits with 2.

### Running `fetch` again

If `fetch` is interrupted or gives up, run it again with the same `--into`. The server may have another address. It logs `resuming NAME with K of N blocks`, and asks for the rest. A kill loses only the block that was being stored, and a power cut at most two seconds of downloading.

`--all` logs `already have NAME` for each file that an earlier `--all` saved there, and passes over it. Once one has exited with 0, the next fetches everything anew.

It first reads back what it has, which takes a while for a huge file. A block that's been spoiled is fetched again. So is the whole file, if the server's version or block size has changed, or if one that `--all` saved has been edited or removed.

| In the `--into` folder | |
|-|-|
| `NAME.part` | The unfinished file |
| `.NAME.got` | Its record: the server's name for the file, its size, block size and version, and eight bytes for each block, with its checksum. `--all` keeps each one until it has saved every file |

A run that exits with 0 leaves neither for the files that it was asked for. A run that the server refuses, even midway, keeps both if they hold a block. To start from nothing, delete the record. `fetch` overwrites any file of your own that has one of those names.

### If its files change while `fetch` runs

If NAME.part is no longer the file that `fetch` was writing, as when `--into` has been moved or repointed, it says so and exits with 1. It leaves alone both what's there and what was moved, so you can carry on in the old folder. It looks about once a second while blocks are arriving.

Before the rename, it reads the whole file back. If anything has been spoiled, it exits with 1, and the next run gets those blocks again.

A change is seen up to `fetch`'s last look at NAME.part, which is the step just before the rename:
- Damage to a block that has already been read back is seen by the file's size and modification time. So it's missed if it keeps both, by putting the time back or by coming within a tick of the disk's clock of the last write.
- Damage after the last look is missed, as it would be after the rename.
- If a file is replaced between the last look and the call that renames or removes it, the new one is renamed or removed. After such a rename, `fetch` exits with 1. Moving or repointing the folder is safe even then, unless you can't read that folder.

### Large blocks and stalled callers

A block counts against `--max-buffered` for as long as the server holds it, even while it's being written to a caller. Each connection may keep one block of up to 64 KiB besides, so none of this applies at the default block size. Reading a block briefly takes one more copy of it.

Larger blocks that are still being written take room from the buffers, which can slow everyone. If they fill the limit, and someone would have to wait beyond `--max-lag`, the server resets the connections that have been stuck longest on one block, and frees just that block. Those callers may resume.

To have nobody cut off, keep `--block-size` at 65536 or less, or make `--max-buffered` at least the number of callers that you expect at once, counting those who stall. If memory allows neither, make `--max-lag` longer than your slowest caller needs for one block. Otherwise a crowd of slow callers can keep cutting each other off.

### Slow callers

A caller who reads less than about 6 KB a second may be dropped, whatever the options, since the server gives up on a write that's been stuck for a minute. It may resume, as `fetch` does.

## The protocol

Each message is a line of at most 256 bytes. Blocks are numbered from 0.

| The caller says | |
|-|-|
| `list` | For a folder. The reply is `entry NAME SIZE CALLERS` for each file that's being served, in byte order of names, and `end` |
| `open NAME` | For a folder, where it has to come before `info`, `have` or `join`. It chooses a file, forgets any earlier `have`, and replies as `info` does |
| `info` | The reply is `file SIZE BLOCK_SIZE BLOCKS VERSION`. Only resume if that's as it was |
| `stats` | The reply is the counts below, a line for each open group, and `end`. Before `end`, a folder has `name NAME callers C positions P blocks_read R reads_shared S finished F` for each file, even a withdrawn one |
| `have FIRST LAST` | It already has these blocks, both included. This may be repeated, and has no reply |
| `join` | The download begins. From here on, the caller only says `ok` or `again` |
| `ok N` | Block N arrived whole |
| `again N` | Block N was damaged. It's sent again, perhaps on the next lap |

VERSION is one word, which depends on the file's modification time and on its first and last MiB. A change elsewhere that keeps the size and the time isn't seen, so `touch` such a file before you serve it.

| The server says | |
|-|-|
| `block N SIZE CRC` | SIZE bytes follow, which belong at N × BLOCK_SIZE. Blocks come in any order. CRC is eight hex digits: zlib's CRC-32 of N as eight big-endian bytes, followed by the block |
| `done` | Every block is confirmed. The connection closes |
| `error WORD` | The connection closes. WORD is `bad_line`, `bad_range`, `no_file`, `not_awaited` (that block needed no answer), `silent`, `full` or `stopping` |

| Count | |
|-|-|
| `blocks_read`, `seeks` | What the disk has done |
| `reads_shared` | Blocks that were read once and sent to two or more different callers |
| `blocks_sent` | What the disk would have read with no sharing |
| `finished`, `left_behind`, `moves`, `merges` | Downloads completed, times that a group stopped waiting for a caller, callers moved, and groups merged |
| `callers`, `positions`, `buffered` | How many there are now. `buffered` includes blocks that are being read, and blocks of over 64 KiB that are being written |

## What's proved

The numbers are those of the rules in NOTES.md. Most of the proofs are about the carousel (src/carousel.stet), which makes every decision. They say what it does in one step, such as when a connection asks for a block, or the disk asks whose turn it is. That they ask promptly, and that the carousel is given the right options and the right number of blocks for each file, are only tested.

1. **Finishing.** A download is complete exactly when every block is confirmed. A connection says `done` when it finds that, and never before. Moves, merges and reads lose no caller, and don't change which blocks any caller has or wants. Work does get done:
   - A caller is handed a block whenever its group has one that it lacks and it has room for another, and an answer is accepted exactly if it's awaited.
   - A group reads only blocks that a member who's keeping up lacks, and passes over none of those that it hasn't buffered. What's read goes into its buffer. Making room drops nothing that such a member lacks, unless it was already old when the member came.
   - At each turn, a caller who's in a group and has nothing to do counts as keeping up, and its group reads as in 4.

   That these steps add up to a finished download, however often the caller is moved, is only tested.
2. **No repeats.** A caller is never handed a block that it has confirmed, had when it joined, or has yet to answer for. Only its own `ok` confirms a block, and nothing takes that back. Reading its `have`, `ok` and `again` lines is only tested.
3. **The right bytes.** If the file doesn't change, each block that's read is framed with its number, its size and the file's bytes at that place. A download sends each frame that it's handed, and nothing else but `done` or an error. The checksum, and that a frame stays as it is between the read and the handout, are only tested.
4. **The allowed lag.** If a caller in a group is waiting for a block, its group gets the disk's next turn, or moves closer to getting one. There are four exceptions:
   - Another member has yet to take a buffered block, and has been silent for less than the allowed lag. Only that member's own `ok` ends its silence.
   - The group is giving up its position, as in 10.
   - A read of its own file has failed, and that file's rest isn't over. Nothing else makes a file rest. How long it rests is only tested.
   - `--max-buffered` has been reached while a block of over 64 KiB is being written. Even then, no position keeps its oldest block for a caller who has been silent for the lag. If writes hold every block, and all have lasted the lag, someone is picked to be cut off.

   If the disk is left idle meanwhile, it's told to ask again. This doesn't limit a caller's whole wait: one who's moved may wait for its new group's members too, and one whose file has no position may wait a lag for each stalled file ahead of it. That room which is given up gets used, and that much slower callers share one lag between them, are only tested.
5. **The limits.** The positions and the blocks never exceed the limits, and the operator's figures leave none out. That counts the buffers, the room reserved for a read, and each block of over 64 KiB from when it's handed to a connection until that has written it or ended. The process's memory was only measured by hand.
6. **Shared reads.** `blocks_read` is the number of blocks that were read, and `reads_shared` is exactly the number of those that were handed to two different callers. A block counts once it's handed to a connection, even if that's then lost, and a caller who reconnects counts as a new one. The files' counts of `blocks_read`, `reads_shared` and `finished` add up to the totals. That each goes to the right file, and printing the counts, are only tested.
7. **What `fetch` saves.** Only these parts of the rule are proved:
   - It only renames NAME.part after a run in which no write or sync failed, after a sync that followed the last write, and after the file has passed its test of reading back whole.
   - When it reconnects during a download, it refuses a server that gives another version, size or block size.
   - Each block that it counts in that test, or finds left by an earlier run, has been read back and matched against a checksum.
   - Every name that it takes from a `list` has passed its test of the naming rule.

   The rest is only tested: that it checks each block that arrives and writes it in the right place, that it has them all when it stops, that the blocks it keeps are intact and of the same version, which files `--all` passes over, and the naming test itself.
8. **Being cut off.** A caller is only picked to be cut off when every block that the limit allows is held for nothing but a write, and its own write has lasted the allowed lag. That someone is waiting, that it's the callers stuck longest on one block, and that their connections then close, are only tested. A caller who's silent or very slow can still be dropped for that, as under "Slow callers".
9. **The right file.** A caller is only handed blocks that are marked with the file that it joined for, and each file marks the blocks that are read from it with its own number. That the disk read the file that it was asked for is checked on every read. That `open` finds the right number for a name is only tested.
10. **Waiting for a position.**
    - A caller who lacks a block of a file that's being served and isn't resting, and has answered for all that it was sent, is always in a group or has its file in line.
    - While any file is in line or resting, the disk is told to ask again. While one is in line, each turn takes the positions of files that are resting, or whose callers have all stalled.
    - A file only pauses to give up its position if another is waiting and it has had its hold. The pause ends at the first turn after the allowed lag.

    That a file keeps its position for `--max-hold` and then does give it up, the order of the line, that each file gets a read first, and so that every download finishes, are only tested.

Rules 11, 12 and 14, about running `fetch` again, are only tested. So are rule 13, beyond what's in 7, rule 15, and rule 16, beyond what's in 4 and 10.

The server never starts on a file of more than 67,108,864 blocks, and the smallest block size that it works out for a file is exactly that. The message and the exit code are only tested.

No index, sum or division in the server's own code can fail, unless a counter overflows.

## What's checked at run time

- A few assumptions, such as that a caller's id isn't used after it leaves, and that a read returns as many blocks as it had room for, all of the file that was asked for. If one is false, the server panics.
- After each read, and every second, that the file's size and modification time are as they were.
- Before `fetch` renames or removes one of its files, that the name still leads to that file. Before it renames one, that it reads back whole.

## What's only tested

- That every caller who keeps answering does finish, and how long a stalled one holds up the rest, whether the disk is idle or busy with other groups. src/crowd.tests plays generated crowds with generated limits, with small blocks and large ones, down to a buffer of two blocks, one unconfirmed block, a file that's empty or shorter than a buffer, and up to four files with holds of as little as a millisecond.
- The other counts. The crowds keep exact books of `blocks_sent`, `seeks`, `finished`, `callers`, `positions`, each group's members and each file's counts. They check `moves`, `merges` and `left_behind` against where the callers are before and after each turn. That only gives a floor for `left_behind` in a turn that regroups anyone, and for the other two in a turn that has both. While a file has no position, it gives a floor for all three.
- That the right callers are moved and merged (examples in src/crowd.tests and src/carousel.tests).
- The whole server, with callers who stall or never read, as well as timeouts, shutdown, and a file that changes, fails or is replaced (src/main.tests).
- Which of a folder's files are served, `list`, `open`, withdrawal, and how long a caller waits for a position or beside files that have gone bad (src/folder.tests).
- What the version depends on (src/dump.tests).
- That a turn at the disk takes little work on a huge file, or beside 2,000 callers who are waiting (src/carousel.tests).
- The rest of `fetch`, including `--all`, two at once, long waits, broken connections, a full disk and a power cut (src/fetching.tests).
- Running `fetch` again after a kill, a power cut or a failing disk at any step, after a refusal, and after its files or the server's have changed (src/resuming.tests). Replacing its folder or its files, or spoiling NAME.part, at any step of a run (src/meddling.tests). How much is ever unsynced (src/fetch/backlog.tests). One case isn't covered: if a sync fails, and `fetch` is killed or its folder is moved before it can remove NAME.part, the next run may trust blocks that are only in memory.
- 300 callers on real sockets, callers who stall on the largest block, the most blocks, the end of a terabyte file, six files on two positions, 1,000 files, and a `fetch` that's killed and run again (test/run.stet).
- Rule 15, on real sockets (slow/waiting.stet). That times the machine, so the gate doesn't run it. Build it with `-o tmp/waiting`, and in tmp run `PROGRAM=./main BIN=. PORT=9000 ./waiting`.
