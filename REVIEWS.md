# Reviews

## 2027-01-08, of 8d6b7ba

All of this was run with the built programs on real sockets. A MB is 1,000,000 bytes. `a` is 100 MB of random bytes, which is 1,526 blocks, and it's served with `--disk-rate 10000000` unless another rate is given.

### What I tried
- **The server.** 835 random crowds on folders, with callers who were fast, slow, stalled, resuming, reconnecting or saying `again`, blocks of 1 byte to 2 MB, and limits down to the smallest. No block was wrong or repeated, no limit was passed, and everyone who kept answering finished. Also 300 callers of mixed speeds, a stream of stalled newcomers, 1,000 files with a caller each on 4 and on 256 positions, huge option values, and reads that fail.
- **Running `fetch` again.** 159 random series of eight interrupted runs, between which its files were cut, spoiled or removed, or the server's were changed. The last `--all` always left just the right files. Also 30 fetches killed and run again together, 67,108,864 blocks, a 4 TiB file, `--all` on 1,000 files, slow and failing syncs, odd names, links, and fetching into the served folder. An uninterrupted download takes about as long as it did before the ticket.
- **Changing things under a running `fetch`, and mistaken commands,** which found most of the bugs below. I didn't try a real power cut.

### Bugs

**1. `fetch` gives another download's unfinished file the finished name, and exits with 0.**
- Input: serve `--file a`, and start `fetch --into in`. Four seconds later, run `mv in in.old; mkdir in`, and start a second `fetch --into in`. Let both run to their ends.
- Right: `in/dump` is whole or isn't there, and a `fetch` that exits with 0 has saved its file (rule 7).
- Seen: the first exits with 0 and logs nothing. `in/dump` has the right size, but 448 of its 1,526 blocks are wrong, and they stay so. The second exits with 1 and `"in/.dump.got": no such file or folder`. The first one's download is still `in.old/dump.part`.
- It also happens if `--into` is a link, such as `current`, that's pointed at the next month's folder while a download runs. With the second `fetch` on a server of another file, the first exited with 0, and `dump` was 8 MB of that other file.

**2. A `fetch` whose files were deleted removes those of the next download.**
- Input: serve `--file a`, start `fetch --into in`, and stop it after two seconds with SIGSTOP, as Ctrl-Z would. To start afresh, delete `in/dump.part` and `in/.dump.got`, and run a second `fetch --into in`. Kill that after seven seconds, when it has about 70 MB. Then continue the first.
- Right: the first may fail, but the second one's work stays, and the next run carries on with it (rule 12).
- Seen: the first exits with 1, and `in` is empty. If the second is still running, it exits with 1 as well, and again nothing is left. That needs no SIGSTOP, if the second is started straight after the deletion.

**3. A wrong address deletes the unfinished download.**
- Input: serve a folder that has `a`, and on another port a folder that doesn't. Kill `fetch --get a --into in` after seven seconds, when `a.part` has 67 MB. Run it again with the other port by mistake, and then with the right one.
- Right: the mistaken run exits with 1, and the corrected one resumes. NOTES.md says that a mistaken command doesn't throw away an unfinished file, and that a refusal keeps "a download which a corrected command could carry on with". The ticket expects the address to change between runs, so this is a likely slip.
- Seen: the mistaken run says only `the server doesn't have that file, or has withdrawn it`, and leaves `in` empty. The corrected run is sent all 1,526 blocks.

**4. If NAME.part is cut short during a run, `fetch` saves a damaged file and exits with 0.**
- Input: serve `--file a`, start `fetch --into in`, and run `truncate -s 0 in/dump.part` four seconds later.
- Right: it fetches those blocks again, or fails. Rule 7 says that every block of a file at NAME is on the disk, and the same damage between two runs is mended.
- Seen: it exits with 0 and logs nothing. `in/dump` has the right size and 576 wrong blocks.

**5. Stalled callers of other files keep me waiting for many times the allowed lag.**
- Input: serve a folder of 1,000 files of 100 KB, with the default options. On each of 60 connections, open a different file, say `join`, and never answer. A second later, join yet another file.
- Right: about two seconds. Rule 4 says that after the allowed lag "I only wait for the disk, and for callers who are making progress".
- Seen: the first block came after 29 seconds, in which nobody confirmed a block and the disk read only 122. That's a lag for every four stalled files, and one stranger can open them all. No single caller overstays its lag, so the owner may prefer to reword the rule.

### For the owner to decide
These are as README.md, NOTES.md or a ticket describes, but could hurt a user.
- **Two versions can be mixed without warning.** Take two 30 MB files with the same time and the same first and last MiB. Kill `fetch` on one, and run it again on the other. It resumes and exits with 0, and `dump` is neither file. The same came of overwriting a served file in place and putting its time back, with the server paused meanwhile. Resuming between runs, and from any address, makes this likelier than it was.
- **A passing fault on the server's disk deletes callers' downloads.** When reads of `a` failed for a few seconds, the server withdrew it, and `fetch --get a` removed its 46 MB `a.part`. The file hadn't changed, so a restarted server could have finished it.
- **So does one failed sync on the caller's disk,** even if it's only for want of space. Everything that earlier syncs had saved goes too.
- **Each small file waits a whole `--max-hold` on a busy server.** With four large files on the four positions, 40 files of 1 KB fetched one after another took 207 seconds. At that rate `--all` takes about 85 minutes for 1,000 of them.
- **A resumed download can wait a lap while positions are free.** Beside one fast caller, at `--disk-rate 3000000` and `--max-buffered 256`, a caller who lacked only blocks 50 and 1525 took 33 seconds. For a real dump that could be hours.
- **A copy of the file that has another modification time starts `fetch` from nothing.** It drops the unfinished file and logs nothing, so a mirror made with plain `cp` can't finish a download.
