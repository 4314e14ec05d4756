# Reviews

## 2027-01-08, of 8d6b7ba

All of this was run with the built programs on real sockets. A MB is 1,000,000 bytes. `a` is 100 MB of random bytes, which is 1,526 blocks, and it's served with `--disk-rate 10000000` unless another rate is given.

### What I tried
- **The server.** 835 random crowds on folders, with callers who were fast, slow, stalled, resuming, reconnecting or saying `again`, blocks of 1 byte to 2 MB, and limits down to the smallest. No block was wrong or repeated, no limit was passed, and everyone who kept answering finished. Also 300 callers of mixed speeds, a stream of stalled newcomers, 1,000 files with a caller each on 4 and on 256 positions, huge option values, and reads that fail.
- **Running `fetch` again.** 159 random series of eight interrupted runs, between which its files were cut, spoiled or removed, or the server's were changed. The last `--all` always left just the right files. Also 30 fetches killed and run again together, 67,108,864 blocks, a 4 TiB file, `--all` on 1,000 files, slow and failing syncs, odd names, links, and fetching into the served folder. An uninterrupted download takes about as long as it did before the ticket.
- **Changing things under a running `fetch`, and mistaken commands,** which found most of the bugs below. I didn't try a real power cut.

### Bugs

**1. `fetch` gives another download's unfinished file the finished name, and exits with 0.**
- Input: serve `--file a`, and start `fetch --into in`. Four seconds later, run `mv in in.old; mkdir in`, and start a second `fetch --into in`. Let both run to their ends.
- Right: `in/dump` is whole or isn't there, and a `fetch` that exits with 0 has saved its file (rule 7).
- Seen: the first exits with 0 and logs nothing. `in/dump` has the right size, but 448 of its 1,526 blocks are wrong, and they stay so. The second exits with 1 and `"in/.dump.got": no such file or folder`. The first one's download is still `in.old/dump.part`.
- It also happens if `--into` is a link, such as `current`, that's pointed at the next month's folder while a download runs. With the second `fetch` on a server of another file, the first exited with 0, and `dump` was 8 MB of that other file.

**2. A `fetch` whose files were deleted removes those of the next download.**
- Input: serve `--file a`, start `fetch --into in`, and stop it after two seconds with SIGSTOP, as Ctrl-Z would. To start afresh, delete `in/dump.part` and `in/.dump.got`, and run a second `fetch --into in`. Kill that after seven seconds, when it has about 70 MB. Then continue the first.
- Right: the first may fail, but the second one's work stays, and the next run carries on with it (rule 12).
- Seen: the first exits with 1, and `in` is empty. If the second is still running, it exits with 1 as well, and again nothing is left. That needs no SIGSTOP, if the second is started straight after the deletion.

**3. A wrong address deletes the unfinished download.**
- Input: serve a folder that has `a`, and on another port a folder that doesn't. Kill `fetch --get a --into in` after seven seconds, when `a.part` has 67 MB. Run it again with the other port by mistake, and then with the right one.
- Right: the mistaken run exits with 1, and the corrected one resumes. NOTES.md says that a mistaken command doesn't throw away an unfinished file, and that a refusal keeps "a download which a corrected command could carry on with". The ticket expects the address to change between runs, so this is a likely slip.
- Seen: the mistaken run says only `the server doesn't have that file, or has withdrawn it`, and leaves `in` empty. The corrected run is sent all 1,526 blocks.

**4. If NAME.part is cut short during a run, `fetch` saves a damaged file and exits with 0.**
- Input: serve `--file a`, start `fetch --into in`, and run `truncate -s 0 in/dump.part` four seconds later.
- Right: it fetches those blocks again, or fails. Rule 7 says that every block of a file at NAME is on the disk, and the same damage between two runs is mended.
- Seen: it exits with 0 and logs nothing. `in/dump` has the right size and 576 wrong blocks.

**5. Stalled callers of other files keep me waiting for many times the allowed lag.**
- Input: serve a folder of 1,000 files of 100 KB, with the default options. On each of 60 connections, open a different file, say `join`, and never answer. A second later, join yet another file.
- Right: about two seconds. Rule 4 says that after the allowed lag "I only wait for the disk, and for callers who are making progress".
- Seen: the first block came after 29 seconds, in which nobody confirmed a block and the disk read only 122. That's a lag for every four stalled files, and one stranger can open them all. No single caller overstays its lag, so the owner may prefer to reword the rule.

### For the owner to decide
These are as README.md, NOTES.md or a ticket describes, but could hurt a user.
- **Two versions can be mixed without warning.** Take two 30 MB files with the same time and the same first and last MiB. Kill `fetch` on one, and run it again on the other. It resumes and exits with 0, and `dump` is neither file. The same came of overwriting a served file in place and putting its time back, with the server paused meanwhile. Resuming between runs, and from any address, makes this likelier than it was.
- **A passing fault on the server's disk deletes callers' downloads.** When reads of `a` failed for a few seconds, the server withdrew it, and `fetch --get a` removed its 46 MB `a.part`. The file hadn't changed, so a restarted server could have finished it.
- **So does one failed sync on the caller's disk,** even if it's only for want of space. Everything that earlier syncs had saved goes too.
- **Each small file waits a whole `--max-hold` on a busy server.** With four large files on the four positions, 40 files of 1 KB fetched one after another took 207 seconds. At that rate `--all` takes about 85 minutes for 1,000 of them.
- **A resumed download can wait a lap while positions are free.** Beside one fast caller, at `--disk-rate 3000000` and `--max-buffered 256`, a caller who lacked only blocks 50 and 1525 took 33 seconds. For a real dump that could be hours.
- **A copy of the file that has another modification time starts `fetch` from nothing.** It drops the unfinished file and logs nothing, so a mirror made with plain `cp` can't finish a download.

## 2027-01-08, a second review, of 0b643e7

The code is as it was for the review above, and I haven't repeated its findings. All of this was run with the built programs on real sockets, with the default options unless others are given.

### What I tried
- **Slow and broken links.** `fetch` at 8 to 15 KB a second, with blocks of 64 KiB to 16 MiB, and a small download cut at each of its bytes. Sixty `fetch --all` at three speeds, through eight kills and shutdowns of the server. Every file was saved whole.
- **Long and large crowds.** Three streams of newcomers at six speeds, of 400 seconds each, some of whom paused or reconnected. No block was repeated, and nobody was starved. Also 3,000 stalled callers, and 45,000 who joined and dropped, which leaked no memory. Thousands of waiting callers found bug 2.
- **Odd surroundings.** Names that aren't UTF-8 or that look like options, slashes in `--name`, linked folders, times from 1938 to 2446, closed standard streams, few file descriptors, half-closed connections, servers that announce absurd sizes, and a 12 GB download killed 18 times.
- I didn't try a real power cut, or a disk that ignores the case of names.

### Bugs

**1. A `--file` that's empty at start-up is served as empty for ever, and `fetch` replaces a good dump with nothing.**
- Input: start the server just after a job that's slow to write its first byte, as in `(sleep 2; head -c 5000000 /dev/urandom) > e &` and then `--file e`. Seventy seconds after the job ends, run `fetch --into in`, where `in/dump` is an earlier download.
- Right: the server exits with 1, and `in/dump` is left alone. NOTES.md says "If a `--file` is written to, … the server exits with 1". A folder does withdraw such a file, and `fetch --get` then exits with 1.
- Seen: the server is still running, has logged nothing, and answers `info` with `file 0 65536 0 …`. `fetch` logs nothing and exits with 0, and `in/dump` is now empty.

**2. Callers who are only waiting for their last block slow the whole server, tenfold if there are 2,000.**
- Input: serve a `--file` of 6 GB, and start one `fetch`. As soon as it has joined, join N callers who lack only blocks 0, 200, 400 … 2,800 and the last one, and who confirm each block at once. After those 15 blocks they're sent nothing until the group reaches the end. Measure `blocks_read` from 12 to 22 seconds in.
- Right: about the disk's 150 MB a second, whatever N is. Nobody is stalled or slow, there's no seek, and only `fetch` is being sent anything.
- Seen: 141 MB a second with no such callers, 97 with 500, 49 with 1,000 and 16 with 2,000, much the same on each run. At the last rate, a lap of 40 seconds takes over six minutes. The waiting callers wait that much longer too, and three positions stay free.

**3. The simulated disk takes a whole block's time to read a file of a few bytes.**
- Input: serve a folder of 1,000 files of 1,000 bytes with `--block-size 16777216`, and run `fetch --all`. A folder has one block size, and README.md advises large blocks for a huge file.
- Right: about the 12 seconds that it takes with the default block size. README.md calls `--disk-rate` the "bytes that the simulated disk reads in a second", and this is 1 MB and 1,000 seeks.
- Seen: 124 seconds. With `--disk-rate 10000000`, twenty of those files took 34 seconds. If the disk is meant to read only whole blocks, README.md should say so instead.

### For the owner to decide
These are as README.md, NOTES.md or a ticket describes, or aren't ruled out, but could hurt a user.
- **With more busy files than positions, the disk can read far more than it would with no sharing at all.** Twenty files each had one `fetch` at 20 KB a second. In 30 seconds the disk read 5,696 blocks to send 160, against 320 to send 181 with `--max-positions 21`. Twelve files of 100 MB at 1 MB a second took 47,249 reads for 18,312 blocks, and 289 seconds against 101 with a position each.
- **Running `--all` again can exit with 0 without the file that it was in the middle of.** Serve `a`, `b` and `c`, kill `fetch --all` during `b`, and `touch` the server's `b`. The next run logs only `already have a`, saves `c` and exits with 0. Last month's `b` is still there, beside `b.part` and `.b.got`. And in the moment between the last withdrawal and the server's exit, `--all` saves nothing and exits with 0.
- **`fetch` writes through a hard link at NAME.part.** Interrupt a download into `in`, run `cp -al in next`, and finish the one in `in`. A `fetch` of another file into `next` then turns the finished `in/dump` into that other file, with no warning. A symbolic link there is refused.
- **Slow callers who cut each other off make `fetch` give up on a healthy server.** Twelve files of 32 MiB each had one `fetch` at 1 MB a second, with `--block-size 16777216 --max-buffered 8`. Each had to reconnect nine or ten times, and four exited with 1. README.md warns of the cutting off, but says only that those callers may resume.
