# Notes

## Rules that must always hold
1. A block reads back as I wrote it until I free it, wherever cleaning has put it.
2. My old name keeps working until I acknowledge the move, even if the block moves again.
3. A stale name never gives me someone else's data, and never lets me free it.
4. I'm told of every move. When the forwarding table is full, cleaning waits, and no notice is dropped.
5. The device's memory doesn't grow with the size of the flash, or with use. Counts for each page or erase block belong on the flash.
6. If I stay within the capacity and acknowledge my notices, I can keep writing until the flash wears out. A wear gap is never a reason to refuse a write, a request for room or a close.
7. The supplied host gives me the last thing that I wrote to each block, even after a close that fails, and I never have to handle a move.
8. The most worn and least worn erase blocks never differ by more than my wear gap, if I gave one.
9. When I name an erase block to clean, my request erases no other.
10. When that request is refused, or making or opening a volume is, my device is just as I gave it. Later calls give the same names and moves as if I had never asked.

## Other rules that a user would notice
These are the ones that neither SPEC.md nor README.md gives.

**The device**
- The same calls always give the same names and moves.
- A device's capacity is its pages, less two erase blocks and a page for each root. A geometry that leaves none is refused. Flash has fewer than 2^32 pages, since a name has 32 bits for the page.
- A name belongs to the device that gave it. On another device it may be some other block's name. Names aren't secret, and can be guessed.
- A write that fails with `:waiting` or `:worn_out` may have cleaned, and so may have added notices. A `close` that fails may have cleaned and repaired.
- A block that has moved is live only in the erase block where it went, even while its old name works.

**Cleaning**
- If none of the cleaner's samples is worth cleaning, it takes the next erase block that is, going on from the last one that it found that way. That needn't be the emptiest.
- Of several erase blocks that are least worn, leveling takes the first.
- A full forwarding table only holds up a move that needs a notice, so cleaning can still move a root, or erase an erase block that has no blocks left. A cleaner that waits has taken its erase block, even if it has moved nothing yet, and finishes it before any other.
- New erase blocks are begun from number 0 up. With a wear gap, they come before any that has been erased. Without one, the erase block that was erased last is written first, so a host that cleans sooner than it has to wears a few erase blocks while others stay unused.
- Only a call that needs room pads an erase block, so `clean` never does. It pads the less worn of the two that are partly written, and that doesn't count as leveling.

**Volumes**
- A volume needs pages of at least 16 bytes, and a device with no blocks and an empty root 0. It sets aside capacity for its saved map, which takes about 8 bytes a block, but wear can use that up.
- A block number outside the volume is the caller's bug, and panics.
- `Volume.open` refuses a device as `:in_use` if someone has added blocks since the volume was closed. It refuses it as `:damaged` if a saved name is stale, or the saved map leads to a page without the map's own tag, or its pages go on past the volume's size.
- `Volume.open` frees the saved map, so on worn-out flash even a volume that was only read may fail to close again.
