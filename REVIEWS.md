# Reviews

## 2027-01-08, at 3af05aa
I found two bugs, both with a wear gap. Neither loses data or gives the wrong data.

### What I tried
All of it was from a separate project that added the package.
- README.md's five programs, its table of lifetimes and its 1.30 million writes. They match.
- 20,000 random devices and 20,000 random volumes, of 1,500 calls each, against a model of my own. They had erase blocks of 1 to 7 pages, tables from 1 entry up, odd page sizes, gaps of 1 to 4 or none, and flash that wore out. They mixed named and ordinary cleaning, waits, roots, stale names, and cleaning a closed volume. Each device had a twin that never made the refused requests. Nothing differed.
- 30 million random calls that never name an erase block, before and after the ticket that added naming. The names, notices and failures were the same, and so was the instruction count of a small benchmark.
- A full device of 16 million pages, and refused opens and closes on 1 GiB of flash, which made no copy of it.
- The limits that README.md and NOTES.md name. Those that could hurt are listed last.

### Bug 1: a host that keeps the README's margin of room gets stuck
README.md says: "If your host has to write its repaired pointers before it acknowledges, keep `room()` above one erase block plus those writes".

**Input.** Make a device of 4096 erase blocks of 256 pages of 16 bytes, with `wear_gap: 16` and the default table. Write 838,860 blocks, which is 80% of the pages. Then repeat this, with `rng = random.new(1)`:
1. Call `make_room(258)`, which is above one erase block plus one write. Each time that it fails with `:waiting`, repair the pointers in memory from all the notices, save the repair with one `write_root(0, …)`, acknowledge them all, and call it again.
2. Write a new copy of block `rng.below(83_886)`, and free the old one.

**Right answer.** The `write_root` always succeeds, and the host goes on, as it does for 10 million rounds without a gap. That's what the margin is for, and NOTES.md says that the gap is never a reason to refuse a write or a request for room.

**What it did.** After 5,721,846 rounds, the `write_root` failed with `:waiting`, and `clean` waited too. The host can't write until it acknowledges, and can't acknowledge until it writes. With a gap of 4 that took 1,695,142 rounds, and with a gap of 1 it took 288,714. With a gap of 1, `make_room(512)` got stuck too.

### Bug 2: the cleaner levels cold data when it could erase an empty erase block
**Input.** Make a device of 64 erase blocks of 4 pages of 16 bytes, with `wear_gap: 2` and the defaults for the rest. To *use up the room* is to write a block and free it, until `room()` is 0.
1. Write 240 blocks, which fill erase blocks 0 to 59.
2. For each of 60, 61, 62, 63, 60, 61, 62 and 63, use up the room, and then clean that erase block by name.
3. Use up the room, call `clean()` once, and acknowledge its four notices.
4. Free 236@1 to 239@1. Erase block 59 now has no live pages and no erases.
5. Write one block.

**Right answer.** That write erases erase block 59, and moves nothing. It's the only one worth cleaning that the gap allows. NOTES.md says that when the samples miss, the cleaner takes the next that's worth cleaning, and passes over those that the gap doesn't let it erase. README.md says that it takes the least worn only when it finds nothing else, or when the pages would move into one that's the whole gap ahead. Here they go into erase blocks with 1 erase, and the fewest is 0.

**What it did.** It leveled erase blocks 1, 2 and 3 first, so the write took 12 moves, 12 notices and 4 erases. The same case on 4096 erase blocks of 256 pages took 4,352 moves and 18 erases. These go into the counts by which a researcher compares policies.

### For the owner to decide
- **Acknowledging on a closed volume's device makes the volume unopenable.** Do the ticket's case 7 with a forwarding limit of 2, but close the volume first. Name erase block 1 on the device, and acknowledge when it waits, as any other host would. `Volume.open` then fails with `:damaged`, though every block is still on the flash. NOTES.md allows this, but nothing warns at the time. Should such an acknowledgement be refused?
- **A volume with a very large table reads very slowly.** On 16 erase blocks of 16 pages of 128 bytes, with a gap of 1 and 200 blocks, I rewrote block 0 and read a random block, 200,000 times. That took 25 ms with the default table, and 56 s with a `forwarding_limit` of a million. README.md says to repair sooner, but rule 7 says that a volume's user never handles a move. Should a volume repair sooner by itself?
- **Just opening and closing a volume can leave it unable to close.** On 8 erase blocks of 4 pages of 16 bytes, with an endurance of 0 and 9 blocks written once, the third `close` failed with `:worn_out`. The volume came back and could still be read. NOTES.md accepts this.
- **A name from another device reads someone else's data.** The first name of one new device read the first block of another. NOTES.md accepts this, but a host with several devices gets no warning of a mix-up.
- **A `clean` with nothing to do reads every header.** On 65,536 erase blocks it took 28 µs, or 50 µs with a gap, where a write takes about 0.3 µs. A host that calls it after each write could be a hundred times slower. README.md names this cost.
