# Reviews

Bugs 1 to 3 below have since been fixed, apart from the limits that README.md gives.

## 2027-01-08, at 3af05aa
I found two bugs, both with a wear gap. Neither loses data or gives the wrong data.

### What I tried
All of it was from a separate project that added the package.
- README.md's five programs, its table of lifetimes and its 1.30 million writes. They match.
- 20,000 random devices and 20,000 random volumes, of 1,500 calls each, against a model of my own. They had erase blocks of 1 to 7 pages, tables from 1 entry up, odd page sizes, gaps of 1 to 4 or none, and flash that wore out. They mixed named and ordinary cleaning, waits, roots, stale names, and cleaning a closed volume. Each device had a twin that never made the refused requests. Nothing differed.
- 30 million random calls that never name an erase block, before and after the ticket that added naming. The names, notices and failures were the same, and so was the instruction count of a small benchmark.
- A full device of 16 million pages, and refused opens and closes on 1 GiB of flash, which made no copy of it.
- The limits that README.md and NOTES.md name. Those that could hurt are listed last.

### Bug 1: a host that keeps the README's margin of room gets stuck
README.md says: "If your host has to write its repaired pointers before it acknowledges, keep `room()` above one erase block plus those writes".

**Input.** Make a device of 4096 erase blocks of 256 pages of 16 bytes, with `wear_gap: 16` and the default table. Write 838,860 blocks, which is 80% of the pages. Then repeat this, with `rng = random.new(1)`:
1. Call `make_room(258)`, which is above one erase block plus one write. Each time that it fails with `:waiting`, repair the pointers in memory from all the notices, save the repair with one `write_root(0, …)`, acknowledge them all, and call it again.
2. Write a new copy of block `rng.below(83_886)`, and free the old one.

**Right answer.** The `write_root` always succeeds, and the host goes on, as it does for 10 million rounds without a gap. That's what the margin is for, and NOTES.md says that the gap is never a reason to refuse a write or a request for room.

**What it did.** After 5,721,846 rounds, the `write_root` failed with `:waiting`, and `clean` waited too. The host can't write until it acknowledges, and can't acknowledge until it writes. With a gap of 4 that took 1,695,142 rounds, and with a gap of 1 it took 288,714. With a gap of 1, `make_room(512)` got stuck too.

### Bug 2: the cleaner levels cold data when it could erase an empty erase block
**Input.** Make a device of 64 erase blocks of 4 pages of 16 bytes, with `wear_gap: 2` and the defaults for the rest. To *use up the room* is to write a block and free it, until `room()` is 0.
1. Write 240 blocks, which fill erase blocks 0 to 59.
2. For each of 60, 61, 62, 63, 60, 61, 62 and 63, use up the room, and then clean that erase block by name.
3. Use up the room, call `clean()` once, and acknowledge its four notices.
4. Free 236@1 to 239@1. Erase block 59 now has no live pages and no erases.
5. Write one block.

**Right answer.** That write erases erase block 59, and moves nothing. It's the only one worth cleaning that the gap allows. NOTES.md says that when the samples miss, the cleaner takes the next that's worth cleaning, and passes over those that the gap doesn't let it erase. README.md says that it takes the least worn only when it finds nothing else, or when the pages would move into one that's the whole gap ahead. Here they go into erase blocks with 1 erase, and the fewest is 0.

**What it did.** It leveled erase blocks 1, 2 and 3 first, so the write took 12 moves, 12 notices and 4 erases. The same case on 4096 erase blocks of 256 pages took 4,352 moves and 18 erases. These go into the counts by which a researcher compares policies.

### For the owner to decide
- **Acknowledging on a closed volume's device makes the volume unopenable.** Do the ticket's case 7 with a forwarding limit of 2, but close the volume first. Name erase block 1 on the device, and acknowledge when it waits, as any other host would. `Volume.open` then fails with `:damaged`, though every block is still on the flash. NOTES.md allows this, but nothing warns at the time. Should such an acknowledgement be refused?
- **A volume with a very large table reads very slowly.** On 16 erase blocks of 16 pages of 128 bytes, with a gap of 1 and 200 blocks, I rewrote block 0 and read a random block, 200,000 times. That took 25 ms with the default table, and 56 s with a `forwarding_limit` of a million. README.md says to repair sooner, but rule 7 says that a volume's user never handles a move. Should a volume repair sooner by itself?
- **Just opening and closing a volume can leave it unable to close.** On 8 erase blocks of 4 pages of 16 bytes, with an endurance of 0 and 9 blocks written once, the third `close` failed with `:worn_out`. The volume came back and could still be read. NOTES.md accepts this.
- **A name from another device reads someone else's data.** The first name of one new device read the first block of another. NOTES.md accepts this, but a host with several devices gets no warning of a mix-up.
- **A `clean` with nothing to do reads every header.** On 65,536 erase blocks it took 28 µs, or 50 µs with a gap, where a write takes about 0.3 µs. A host that calls it after each write could be a hundred times slower. README.md names this cost.

## 2027-01-08, a second review, at dd76d4e
I looked where the review above didn't, and found one more bug with a wear gap. It loses no data, but it can cut a measured lifetime to a third. The two bugs above are still open.

### What I tried
Apart from the demo and the benchmark, all of it was from a separate project that added the package.
- About 350 runs until the flash wore out, with different gaps, geometries, samples, tables and places for the hot data, and with hosts that keep spare room, clean early, or close and open as they go.
- 100,000 random seeds for volumes, which were closed and opened 958,528 times. Their blocks included copies of their own roots and maps. While they were closed, I wrote and cleared roots 1 to 3, made room, and added and freed blocks. No block or root was lost, nor any block after 30,630 refused closes, and no write to a volume erased an erase block twice.
- Those closed volumes with a stray block, a freed block or map page, a cleared root, or a bit flipped in the root. Each refusal gave a fitting reason. The flips that changed a volume are listed last.
- Devices at their capacity, with up to a million erase blocks, written forward, backward, at random and at one block. A volume of 2 million blocks closed and opened in about a second.
- The demo, the benchmark's amplification, and README.md's figures for the most erases in one write. They match.

### Bug 3: keeping spare room can lose nearly all the lifetime that a gap buys
NOTES.md says: "when the cleaner chooses, it takes the least worn erase block whenever its pages would go into one that's the whole gap ahead". README.md says so too, and concludes that "cold data rests in the most worn erase blocks".

**Input.** Run README.md's lifetime experiment with a host of your own. Make a device of 256 erase blocks of 64 pages of 128 bytes, with an endurance of 300 and `wear_gap: 16`, and write 13,107 blocks. Then repeat this, with `rng = random.new(1)`, until the write fails with `:worn_out`:
1. Call `make_room(n)`, ignoring `:waiting` and `:worn_out`. Repair from all the notices, and acknowledge them.
2. Write a new copy of block `rng.below(1310)`, and free the old one.

**Right answer.** About 4.3 million writes for each n below. The device still picks every erase block, and the spare room is under 1% of the flash. The ticket for the wear gap (2f3a461) asked for 4 million on this load, and ruled out a device that would "keep the gap, yet waste the extra erases carrying cold data around". README.md advises some hosts to keep such a margin, and warns of a shorter life only if the host picks what to clean.

**What it did.** These are in millions. A volume whose user calls `clean()` while `room()` is below 32 or 96 does as badly.

| n | 1 | 32 | 65 | 66 | 80 | 96 | 129 |
|-|-|-|-|-|-|-|-|
| Writes with a gap of 16 | 4.37 | **1.44** | 4.36 | **3.62** | **1.88** | **1.43** | 4.35 |
| Moves with a gap of 16 | 0.42 | 3.48 | 0.43 | 1.23 | 3.04 | 3.50 | 0.44 |
| Writes with no gap | 1.32 | 1.30 | 1.29 | 1.29 | 1.29 | 1.28 | 1.27 |

Nothing warns of it, and `leveling_moves` even falls, from 210,816 to 19,136 at n = 96. A researcher would conclude that leveling buys 12%, where it can triple the lifetime.

**A small case that breaks the same rule.** I haven't shown that it accounts for the whole loss, so check a fix against the table too. Make a device of 8 erase blocks of 4 pages of 16 bytes, with `wear_gap: 2`.
1. Write four blocks, and keep them.
2. Twelve times, write and free four blocks, and call `clean()` once. The erase counts are now 0, 2, 2, 2, 2, 2, 1 and 1.
3. Write seven blocks, 24@2 to 30@2, free 24@2, and call `clean()`.

It should take erase block 0, the least worn, since three of its four pages would go into erase block 1, which is the whole gap ahead. It took erase block 6, and moved two of the blocks that were just written into erase block 1, as 4@3 and 5@3. With eight writes in step 3, it does take erase block 0.

### For the owner to decide
- **Bug 1's host can get stuck without a gap too, if its table is small.** I ran bug 1's steps with no gap, a `forwarding_limit` of 4, `make_room(1024)`, and writes spread over all the blocks. At 90% full, `write_root` and `clean` both waited after 103,580 rounds. At 80% full, after 391,555 rounds, step 1 went round 10 million times without getting the room. That host's repairs use up what cleaning gains, so it may be beyond any device's help. But README.md says only that the margin can run out "with a wear gap". Should it warn of this too?
- **A gap can shorten the life of flash that has no cold data.** On the flash of bug 3, I wrote a volume of 15,000 blocks in order, round and round. It took 4.79 million writes with no gap, and 4.93, 3.91, 2.93 and 4.79 million with gaps of 1, 2, 4 and 16. A gap of 4 made 1.76 million leveling moves. The rules allow that, but in README.md's table a gap costs about 2% at worst. Is it acceptable?
- **An eager `clean()` wears the flash out.** One freed page makes an erase block worth cleaning. With one `clean()` for each write, README.md's lifetime experiment ended after 36,069 writes and not 1.32 million, or 93,131 and not 4.37 million with a gap of 16. NOTES.md warns only of uneven wear, and only without a gap.
- **One flipped bit in root 0 can change a volume's size.** Of 131,530 flips in the saved size, 1,378 opened without complaint as a volume of another size. None lost a block that had been written, but a block number past the new size would panic. README.md says that there's no checksum.
- **`make_room(n)` can fail with `:full` while `room()` is more than n.** A new device of 8 erase blocks of 4 pages has a room of 29 and a capacity of 20, and refuses `make_room(21)`. So a host can't keep its margin that way once it's within the margin of the capacity. A claim says so, but neither README.md nor NOTES.md does.
- **A full device with very many erase blocks writes slowly.** On a million erase blocks of 4 pages, one block short of the capacity, rewriting one block took 38 µs a write. With 40,000 pages to spare it took 0.18 µs. README.md names this cost for `clean`, and a host that only writes pays it too.
