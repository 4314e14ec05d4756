# Notes

## Open questions
- **Is the allowed lag a time or a distance?** It's taken to be a time, `--max-lag`: how long a group may keep a ready caller waiting for a slower one. The distance between a group's members is limited too, by its share of the buffer.
- **Should groups of very different speeds merge when one laps the other?** They don't, since the slow callers would hold up the fast ones and then be moved straight out again.
- **Who is the operator?** There's no sign-in. Anyone who may download may also ask for the counts, which name no caller.

## Rules that must always hold
1. I'm told that I'm done only when I've confirmed every block, however often I changed groups, and if I keep answering I get there.
2. I'm never sent a block that I've confirmed.
3. Each block that I get has its number, the file's bytes at that place, and a checksum of both.
4. A stalled caller never keeps me waiting for longer than the allowed lag.
5. The server never has more reading positions or buffered blocks than I, the operator, allowed.
6. A read is counted as shared only if it went to two different callers.
