# Midway

Midway is a TCP server for the day that hundreds of people download the same huge file. Reading it separately for each of them would keep the disk seeking, so Midway lets them share one pass through it.

A few *reading positions* circle the file on a simulated disk, and each sends numbered, checked blocks to its *group* of callers. A newcomer joins a group wherever it is, and collects the beginning on the next lap. Slow callers are moved to a group of their own speed, and groups that draw close are merged. The server can share one file or a whole folder, and it comes with a client called `fetch`.

## Running it

Run these commands from the top of the project. They build both programs, serve a file of 500 MB, and download it twice. The second download starts in the middle of the first.

    stet build
    stet build src/fetch/main.stet -o tmp/fetch
    head -c 500000000 /dev/urandom > tmp/dump

    tmp/main --listen 127.0.0.1:9000 --file tmp/dump & server=$!
    sleep 1; tmp/fetch --from 127.0.0.1:9000 --into tmp --name early & early=$!
    sleep 1; tmp/fetch --from 127.0.0.1:9000 --into tmp --name late
    wait $early; cmp tmp/dump tmp/early && cmp tmp/dump tmp/late
    bash -c 'exec 3<>/dev/tcp/127.0.0.1/9000; echo stats >&3; sed /^end/q <&3'
    kill $server; wait $server

The last two lines print the server's counts and stop it. It then logs how many reads were shared.

To serve a folder, give `--folder` in place of `--file`. `fetch` can then list the files, or save one or all of them.

    mkdir -p tmp/site tmp/copies; cp tmp/dump tmp/site/posts.7z; echo hello > tmp/site/readme
    tmp/main --listen 127.0.0.1:9001 --folder tmp/site & server=$!
    sleep 1; tmp/fetch --from 127.0.0.1:9001 --list
    tmp/fetch --from 127.0.0.1:9001 --into tmp/copies --get readme
    tmp/fetch --from 127.0.0.1:9001 --into tmp/copies --all
    kill $server; wait $server

`fetch` checks each block, writes it to NAME.part, and renames that file once it's whole. It carries on where it was if the connection is lost, or if you run it again.

## What's proved and what's only tested

The compiler proves these things about each step that the programs take:

- A caller is told that it's done only when it has confirmed every block. Changing groups doesn't change which blocks it has.
- A caller is never handed a block that it has confirmed.
- While the file is unchanged, each block that's read is framed with its number and the file's bytes at that place.
- A group doesn't hold back a ready caller for a member who has been silent for the *allowed lag*, which is `--max-lag`.
- The reading positions and the buffered blocks stay within the operator's limits.
- A read is counted as shared exactly if it was handed to two different callers.
- `fetch` only gives a file its name after syncing it, and after its own check that the file reads back whole.

It's only tested that those steps add up to a finished download, and how long a caller waits in all. So are the grouping by speed, the checksums, the reading of requests, and most of `fetch`, including running it again. [The proofs in detail](#the-proofs-in-detail) says where each proof stops.

## The protocol

Each message is a line of at most 256 bytes. Blocks are numbered from 0.

| The caller says | |
|-|-|
| `list` | This is for a folder. The reply is `entry NAME SIZE CALLERS` for each file that's being served, in byte order of names, and `end`. |
| `open NAME` | This chooses a folder's file, and has to come before `info`, `have` or `join`. It forgets any earlier `have`, and replies as `info` does. |
| `info` | The reply is `file SIZE BLOCK_SIZE BLOCKS VERSION`. Only resume if that's as it was. |
| `have FIRST LAST` | The caller already has these blocks, both included. This may be repeated, and has no reply. |
| `join` | The download begins. From here on, the caller only says `ok` or `again`. |
| `ok N` | Block N arrived whole. |
| `again N` | Block N was damaged. It's sent again, perhaps on the next lap. |
| `stats` | The reply is the counts below, a line for each open group, and `end`. Before `end`, a folder has `name NAME callers C positions P blocks_read R reads_shared S finished F` for each file, even a withdrawn one. |

| The server says | |
|-|-|
| `block N SIZE CRC` | SIZE bytes follow, which belong at N × BLOCK_SIZE. Blocks come in any order. CRC is eight hex digits: zlib's CRC-32 of N as eight big-endian bytes, followed by the block. |
| `done` | Every block is confirmed, and the connection closes. |
| `error WORD` | The connection closes. WORD is `bad_line`, `bad_range`, `no_file`, `not_awaited` (that block needed no answer), `silent`, `full` or `stopping`. |

| Count | |
|-|-|
| `blocks_read`, `seeks` | What the disk has done |
| `reads_shared` | Blocks that were read once and sent to two or more different callers |
| `blocks_sent` | What the disk would have read with no sharing |
| `finished`, `left_behind`, `moves`, `merges` | Downloads completed, times that a group stopped waiting for a caller, callers moved, and groups merged |
| `callers`, `positions`, `buffered` | How many there are now. `buffered` includes blocks that are being read, and blocks of over 64 KiB that are being written |

VERSION is one word, which depends on the file's modification time and on its first and last MiB. A change elsewhere that keeps the size and the time isn't seen, so `touch` such a file before you serve it.

## Options

| Server option | Default | |
|-|-|-|
| `--listen` | | Where callers connect |
| `--file`, `--folder` | | What to serve. Give exactly one |
| `--block-size` | 65536 | Bytes in a block, up to 16 MiB |
| `--max-positions` | 4 | Reading positions that may be open at once, up to 256 |
| `--max-buffered` | 1024 | Blocks in memory in all. Each position gets an equal share, of at least two |
| `--max-unconfirmed` | 16 | Blocks that a caller is sent ahead of its answers |
| `--max-lag` | 2s | How long a group may wait for a stalled or much slower caller |
| `--max-hold` | 5s | How long a file may keep its position while another waits |
| `--seek-time` | 8ms | How long the simulated disk takes to move its arm |
| `--disk-rate` | 150000000 | Bytes that the simulated disk reads in a second |

| `fetch` option | |
|-|-|
| `--from`, `--into` | The server, and the folder to save in, which has to exist |
| `--name` | What to call the file, in place of its own name or `dump` |
| `--list` | Prints each name and size. It needs no `--into` |
| `--get NAME` | Saves that file |
| `--all` | Saves every file first listed, one at a time. It next takes the one with the most callers, and the first by name on a tie. If a file is withdrawn or changes, it saves the others, and then names it and exits with 1 |

A folder needs one of the last three, and a `--file` server takes none. `fetch` exits with 1 at once if that's wrong, if the file isn't there or if a name breaks [the naming rule](#folders). It exits with 2 if it's given two of them, or `--all` with `--name`.

## Known limits

- Many busy files with slow callers need more positions. Otherwise the disk reads blocks again and again, and may read more than it would with no sharing.
- On a busy server, each small file may wait a whole `--max-hold` for a position.
- Each stalled file ahead of yours in line may cost you a `--max-lag`, since a stall only shows once a file has a position.
- A caller who resumes may wait a lap while positions are free, if its group is keeping up with the disk.
- A caller who reads less than about 6 KB a second may be dropped, whatever the options, since the server gives up on a write that's been stuck for a minute. It may resume, as `fetch` does.
- A real read that hangs holds up every file.
- `--all` exits with 0 without a file that was withdrawn before it asked for the list.
- A failed sync removes NAME.part and its record, and `fetch` exits with 1. Blocks that still read back might never reach the disk.
- A copy of a file with another modification time is another version, so `fetch` starts from nothing.
- `fetch` writes through a hard link at NAME.part, and so changes the file's other names too.

## Fine print on the server

### Sizes and speed

Each caller takes two bits of memory for each block of the file, so give a huge file large blocks. Reading a block briefly takes one more copy of it. If the file would have more than 67,108,864 blocks, the server exits with 2 and names the smallest block size that would do. None does for a file over 1 PiB.

A short block takes the disk as long as a whole one, so large blocks slow a folder of small files. A share of more than a few thousand blocks for each position slows the server. So can thousands of callers, even waiting ones, if a read takes under about two milliseconds.

### Folders

At start-up the server takes the regular files directly in the folder whose names keep the naming rule. A name has 1 to 100 ASCII letters, digits, `.`, `_` or `-`, and neither begins with `.` nor ends with `.part`. The server logs and skips the rest, including links. It exits with 2 if that leaves none or over 1,000, or if one has too many blocks. It keeps each file open, so allow for them in its limit on open files.

The files share the disk and every limit, and going from one to another is a seek. A file that needs a position when none is free waits in line, and its callers stay connected. A file gives up its position to one that's waiting if it has another, if it has had its `--max-hold`, or if its callers have all been stalled for `--max-lag`.

### A file that goes bad

The server gives up on a file that's written to, or whose read fails four times. Between those tries the file *rests*, and the disk serves the others. A folder's file is then withdrawn, and its callers get `error no_file`. Once none is left, the server exits with 1. For a `--file` it logs the reason and exits with 1, within two seconds of a write.

### Large blocks and stalled callers

Each connection may keep one block of up to 64 KiB, the default size. A larger one counts against `--max-buffered` while it's being written to a caller, which takes room from the buffers and can slow everyone. If such blocks fill the limit, and someone would have to wait beyond `--max-lag`, the server cuts off the callers who have been stuck longest on one block. They may resume.

To have nobody cut off, keep `--block-size` at 65536 or less, or make `--max-buffered` at least the number of callers that you expect at once, counting those who stall. If memory allows neither, make `--max-lag` longer than your slowest caller needs for one block. Otherwise slow callers can keep cutting each other off.

## Fine print on `fetch`

### Running it again

If `fetch` is interrupted or gives up, run it again with the same `--into`. The server may have another address. It logs `resuming NAME with K of N blocks`, and asks for the rest. A kill loses only the block that was being stored, and a power cut at most two seconds of downloading.

`--all` logs `already have NAME` for each file that an earlier `--all` saved there, and passes over it. Once one has exited with 0, the next fetches everything anew.

`fetch` first reads back what it has, which takes a while for a huge file. A block that's been spoiled is fetched again. So is the whole file, if its name on the server, version, size or block size has changed, or if one that `--all` saved has been edited or removed.

| In the `--into` folder | |
|-|-|
| `NAME.part` | The unfinished file |
| `.NAME.got` | Its record: the server's name for the file, its size, block size and version, and eight bytes for each block, with its checksum. `--all` keeps each one until it has saved every file |

A run that exits with 0 leaves neither for the files that it was asked for. A run that the server refuses, even midway, keeps both if they hold a block. To start from nothing, delete the record. `fetch` overwrites any file of your own that has one of those names.

### If its files change while it runs

If NAME.part is no longer the file that `fetch` was writing, as when `--into` has been moved or repointed, it says so and exits with 1. It leaves alone both what's there and what was moved, so you can carry on in the old folder. It looks about once a second while blocks are arriving.

Before the rename, it reads the whole file back. If anything has been spoiled, it exits with 1, and the next run gets those blocks again. Its last look at NAME.part is the step just before the rename, which leaves three gaps:
- Damage to a block that has already been read back is missed if it keeps the file's size and modification time, by putting the time back or by coming within a tick of the disk's clock of the last write.
- Damage after the last look is missed, as it would be after the rename.
- If a file is replaced between the last look and the call that renames or removes it, the new one is renamed or removed. After such a rename, `fetch` exits with 1. Moving or repointing the folder is safe even then, unless you can't read that folder.

## The proofs in detail

Most of the proofs are about the carousel (src/carousel.stet), which decides who is handed each block and what the disk reads. They say what it does in one step, such as when a connection asks for a block, or the disk asks whose turn it is. It's only tested that they ask promptly, that the carousel is given the right options and block counts, and that the steps add up to a finished download. A member is *keeping up* if its group hasn't left it behind, and isn't waiting to hear from it after a move.

**Finishing.** A download is complete exactly when every block is confirmed. A connection says `done` when it finds that, and never before. Moves, merges and reads lose no caller, and don't change which blocks any caller has or wants. Work does get done:
- A caller is handed a block whenever its group has one that it lacks and it has room for another. An answer is accepted exactly if it's awaited.
- A group reads only blocks that a member who's keeping up lacks, and passes over none of those that it hasn't buffered. What's read goes into its buffer. Making room drops nothing that such a member lacks, unless it was already old when the member came.
- At each turn, a caller who's in a group and has nothing to do counts as keeping up.

**No repeats.** A caller is never handed a block that it has confirmed, had when it joined, or has yet to answer for. Only its own `ok` confirms a block, and nothing takes that back. Reading its `have`, `ok` and `again` lines is only tested.

**The right bytes.** If the file doesn't change, each block that's read is framed with its number, its size and the file's bytes at that place. A download sends each frame that it's handed, and nothing else but `done` or an error. The checksum, and that a frame stays as it is between the read and the handout, are only tested.

**The right file.** A caller is only handed blocks that are marked with the file that it joined for, and each file marks the blocks that are read from it. Looking up a name finds exactly that name, or nothing if it isn't there. That `open` uses the answer, and that each name is paired with its own file, are only tested.

**The allowed lag.** If a caller in a group is waiting for a block, its group gets the disk's next turn, or moves closer to getting one. There are four exceptions:
- Another member has yet to take a buffered block, and has been silent for less than the allowed lag. Only that member's own `ok` ends its silence.
- The group is giving up its position to another file.
- Its own file is resting, which only a failed read can cause. How long it rests is only tested.
- `--max-buffered` has been reached while a block of over 64 KiB is being written. Even then, no position keeps its oldest block for a caller who has been silent for the lag. If writes hold every block, and all have lasted the lag, someone is picked to be cut off.

If the disk is left idle meanwhile, it's told to ask again. This doesn't limit a caller's whole wait, since one who's moved may wait for its new group's members too, and its file may have to wait in line. That room which is given up gets used, and that much slower callers share one lag between them, are only tested.

**Waiting for a position.**
- A caller who lacks a block of a file that's being served and isn't resting, and has answered for all that it was sent, is always in a group or has its file in line.
- While any file is in line or resting, the disk is told to ask again. While one is in line, each turn takes the positions of files that are resting, or whose callers have all stalled.
- A file only pauses to give up its position if another is waiting and it has had its `--max-hold`. The pause ends at the first turn after the allowed lag.

That a file keeps its position for `--max-hold` and then does give it up, the order of the line, and that each file gets a read first, are only tested.

**The limits.** The positions and the blocks never exceed the limits, and the operator's figures leave none out. That counts the buffers, the room reserved for a read, and each block of over 64 KiB from when it's handed to a connection until that has written it or ended. The process's memory was only measured by hand.

The server never starts on a file of more than 67,108,864 blocks, and the smallest block size that it works out is exactly that. The message and the exit code are only tested.

**Being cut off.** A caller is only picked to be cut off for want of room when every block that the limit allows is held for nothing but a write, and its own write has lasted the allowed lag. That someone is waiting, that it's the callers stuck longest on one block, and that their connections then close, are only tested.

**Shared reads.** `blocks_read` is the number of blocks that were read, and `reads_shared` is exactly the number of those that were handed to two different callers. A block counts once it's handed to a connection, even if that's then lost, and a caller who reconnects counts as a new one. The files' counts of `blocks_read`, `reads_shared` and `finished` add up to the totals. That each goes to the right file, and printing the counts, are only tested.

**What `fetch` saves.**
- It only renames NAME.part after a run in which no write or sync failed, after a sync that followed the last write, and after the file has passed its test of reading back whole.
- Each block that it counts in that test, or finds left by an earlier run, has been read back and matched against a checksum.
- When it reconnects during a download, it refuses a server that gives another version, size or block size.
- Every name that it takes from a `list` has passed its test of the naming rule.

It's only tested that it checks each block that arrives and writes it in the right place, that it has them all when it stops, and that the blocks it keeps are intact and of the same version. So are the naming test itself, which files `--all` passes over, and what a kill, a power cut or a refusal can cost.

**Arithmetic.** No index, sum or division in the server's own code can fail, unless a counter overflows.

### What's checked at run time

- The server checks a few assumptions, such as that a caller's id isn't used after it leaves, and that a read returns as many blocks as it had room for, all of the file that was asked for. If one is false, it panics.
- After each read, and every second, it checks that the file's size and modification time are as they were.
- Before `fetch` renames or removes one of its files, it checks that the name still leads to that file.

### What the tests cover

- src/crowd.tests plays generated crowds with generated limits. Everyone who keeps answering has to finish without too long a wait, and the counts have to match its own books. Those sometimes give only a floor for `moves`, `merges` and `left_behind`.
- The other tests in src try each part, and run both programs on a simulated network and disk, with stalls, bad files, kills, power cuts and meddling.
- test/run.stet runs the built programs on real sockets, with 300 callers and the largest sizes.
- slow/waiting.stet checks that the disk reads at least four fifths as fast beside 2,000 waiting callers.

One case isn't covered. If a sync fails, and `fetch` is killed or its folder is moved before it can remove NAME.part, the next run may trust blocks that are only in memory.

`stet prove --thorough` checks the proofs, and `stet test --thorough --scripts` runs all but the last of those tests. That one times the machine, so run it by hand, after building both programs:

    stet build slow/waiting.stet -o tmp/waiting
    (cd tmp && PROGRAM=./main BIN=. PORT=9000 ./waiting)
