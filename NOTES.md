# Notes

## Rules that must always hold
1. I'm told that I'm done only when I've confirmed every block. If I keep answering I get there, however often I change groups, however busy the other files are, and however short the hold. I may have to resume if I read under about 6 KB a second, or if there's no room for my block.
2. I'm never sent a block that I've confirmed.
3. Each block that I get has its number, the bytes at that place in the file that I opened, and a checksum of both.
4. I only wait for the disk and for callers who are making progress, apart from the allowed lag. That's the longest that I'm kept waiting by a stalled caller of any file, or by another file that has been written to or whose reads are failing. While my file is in line, each stalled file ahead of it may cost me a lag. Callers who are only waiting don't hold me up: with up to 2,000 of them, the disk reads at least four fifths as fast as with none.
5. The server never has more reading positions or blocks than I, the operator, allowed, however many callers stall and however many files they want. A block counts while it's being written to a caller too, unless it fits in the 64 KiB that each connection may keep.
6. I'm never cut off while there's room for my block.
7. A read is counted as shared only if it went to two different callers.
8. Whenever `fetch` puts a file at NAME, or exits with 0 having saved it, the file is whole: every block was checked and is on the disk, and all came from one version.
9. `fetch` never renames or removes the files of another `fetch`.
10. However often `fetch` is interrupted, running it again gets me my files. I lose at most two seconds of downloading, even to a power cut, and no refusal from a server costs me blocks that I already have.

## Other rules
- Members within twice each other's speed wait for each other beyond the allowed lag, without limit, while they keep confirming blocks. The distance between them is limited by the group's share of the buffer.
- A newcomer joins its file's fastest group. One who resumes, and wants nothing that a group is about to read, gets a free position if there is one. While any file waits, no position is free for a file that has one.
- A caller's speed is taken from its last 32 confirmations. Callers who are faster than the disk count as equally fast.
- Much slower callers share one allowed lag between them, and their group earns a second of it back in every ten that they don't hold it up.
- A caller who's left behind at under half its group's speed moves to a group of its own speed, or else to a free position, or else to the slowest group that won't slow it down. If it stays, it takes what it can, and collects the rest on a later lap.
- A caller's silence counts from when it's sent a block, or from when its group starts to wait for it if that's sooner. Only an `ok` ends it.
- A stalled caller stays in its group, which no longer waits for it, until its confirmations show that it's slow.
- A caller who was moved, and then doubles its speed, moves to a group that matches.
- A caller whose group is reading what it already has waits for the group to come round. But if it has confirmed a block, and the group is waiting for a member, it moves to a group that matches or to a free position, if there is one.
- Two groups merge when they're less than one position's buffer apart, one is at most half as fast again as the other, and the one ahead is about to read something that the one behind wants. So groups of very different speeds don't merge when one laps the other.
- Groups take equal turns at the disk, of up to 64 blocks, and pass over blocks that nobody wants.
- Room for a block that's still being written comes first from what no position is using, and then from old blocks that no member who's keeping up is owed, in any position. A read is shortened to fit.
- A group that has no room waits for the callers who have yet to take any position's oldest block, and leaves them behind as it would slow members. Only its own members of like speed are waited for without limit.
- If blocks that are being written fill the limit, a group that needs one waits. Once all of them have been stuck for the allowed lag, or the group has used up the lag that slow callers share, one block is given up and all of its callers' connections are reset. It's the one whose latest caller has been stuck on it the longest. Nobody is cut off who has been on their block for less than the lag.
- A caller who's still reading its block, slowly, counts as stuck on it once the write has lasted the allowed lag.
- A file needs a position while one of its callers has a block still to be sent, and hasn't stalled, unless the file is resting after a failed read. If it stops needing one while it waits, it loses its place in line.
- Positions are given up between reads, and only as many as there are files waiting. A resting or stalled file goes first. Next is the slowest group of the file that has the most, whose callers join that file's next slowest, and count as `moves`. Last is the file that has had its position longest, once its hold is over.
- A file whose hold is over first finishes its read, and callers who are keeping up have the allowed lag to take those blocks. It then goes to the back of the line.
- A stalled file stays out of line until one of its callers confirms a block or has nothing left to answer for, as after `again`, or until a newcomer joins.
- A file's hold counts from when it last went from no position to one. However short the hold, it keeps the position until it has had one read, if it needs one. When it gets a position back, it reads on from where it stopped.
- A file that's giving up its position keeps it if nobody is waiting for it any longer.
- While a file waits, a caller who owes no answer, but leaves a block untaken for the allowed lag, counts as stalled too. Its file goes to the back of the line.
- A caller is dropped after 60 seconds of silence, unless it's waiting for a block. It may get up to 150 more while blocks are still reaching it. The server remembers nothing of a connection that has ended, so a caller resumes by saying what it has.
- There's no sign-in, so anyone may read `stats`, which names no caller.
- Reading the ends of the file for its version adds to no count.
- A write to a file is noticed in about a second, even if the file is empty or nobody is reading it, and until then a caller may still get the file as it was. If a file is removed, or replaced by a rename, the server goes on with the old one.
- A file whose read has failed rests for 100, 200 and then 400 ms between the four tries. Meanwhile it gives up its position to any file that's waiting, whatever its hold, and afterwards goes to the back of the line. Four failures in a row also count if they're of different reads. A file that has been written to isn't tried again.
- When a folder's last file is withdrawn, the server gives the callers a second to hear of it before it exits. The callers of a `--file` that goes bad just lose their connections.
- A file that can't be read at start-up is logged and left out, and has no line in `stats`. If that leaves none, or the folder can't be listed, the server exits with 1.
- `list` and `open` get `error bad_line` from a `--file` server, and so does `open` with anything but one word from any server.
- SIGTERM stops the server, which doesn't wait for downloads to finish.
- `fetch` gives up after ten failed attempts in a row that bring nothing, or at once if the file's version, size or block size changes during a run.
- Once it has joined, `fetch` waits for blocks without limit, and calls a `--file` server again after each quiet ten minutes. It stays connected to a folder's, so that its file keeps its place in line. If it has every block, it saves the file even if `done` never comes.
- `fetch` fails if another is using NAME.part, or if that's a symbolic link. It replaces any file called NAME, and a link that has its record's name. If the server refuses it, it only removes a NAME.part that's empty, or whose record lists no block. It reads nothing back to decide that.
- The naming rule covers `fetch --name` beside `--get`, but not for a `--file` server.
- If its record is deleted during a run, `fetch`'s next sync fails.
- If syncs take over a second, `fetch` waits for the disk, so as to keep rule 10.
- `--all` doesn't pass over a file that a `--get` has saved since.
- An `--all` that has saved everything forgets all that earlier ones saved there, even files that are no longer listed.
- A run counts as finished once all of its files have their names. If it's interrupted in the moment between that and its exit, the next may fetch them anew.
- `fetch --all` only goes on after a file that's withdrawn, or that changes once its download has begun. Any other failure stops it.
