# Notes

## Open questions about the spec
- **Should a volume on worn flash always be able to close?** SPEC.md mentions neither closing nor wear. A volume takes writes for as long as it can, so its last ones can be read but not saved, and `close` then fails and uses the volume up. It could refuse writes sooner, by keeping erased pages for its map, which would raise amplification. Or a failed `close` could hand the volume back, which changes its failure's type. It only matters when `endurance` is set low enough to be reached.
- **Does anything have to survive a power cut?** SPEC.md doesn't mention one, so none is simulated. A host can be closed and opened again on the same device, but the device itself never restarts.
- **May a host acknowledge moves in any order?** SPEC.md doesn't say. It has to acknowledge them oldest first, and any other order is refused, since an older name may lead through a newer one. It can read all the waiting notices beforehand.
- **Is a count for each erase block too much device memory?** We read "only a few fixed roots and the temporary forwarding entries" strictly, so it is. What the cleaner needs to know about a page or an erase block is kept on the flash. That assumes flash whose spare bytes can be marked after the page has been written.
- **When has the flash worn out?** SPEC.md doesn't mention wear. We take it to be when no erase block is worth cleaning and a write has no room. Nothing levels wear, so erase blocks full of data that never changes may then still have most of their life. A full volume with one hot block wore out with 12% of the flash's erases used, and one that was written at random with over 95%. The other choice is to move cold data too, which costs moves and notices.

## Rules that must always hold
1. A block reads back as I wrote it until I free it, wherever cleaning has put it.
2. My old name keeps working until I acknowledge the move, even if the block moves again.
3. A stale name never gives me someone else's data, and never lets me free it.
4. I'm told of every move. When the forwarding table is full, cleaning waits, and no notice is dropped.
5. The device's memory doesn't grow with the size of the flash, or with use.
6. If I stay within the capacity and acknowledge my notices, I can keep writing until the flash wears out.
7. The supplied host gives me the last thing that I wrote to each block, and I never have to handle a move.

## Other rules that a user would notice
- A device's capacity is its pages, less two erase blocks and a page for each root. A geometry that leaves none is refused. Flash has fewer than 2^32 pages, since a name has 32 bits for the page.
- A name belongs to the device that gave it. On another device it may be some other block's name. Names aren't secret, and can be guessed.
- Freeing a block leaves its notices in the queue, and they still have to be acknowledged.
- A write that fails with `:waiting` or `:worn_out` may have cleaned, and so may have added notices.
- A worn-out erase block is never cleaned again, but its blocks can still be read. Writes fail with `:worn_out` once no other is worth cleaning.
- If none of the cleaner's samples is worth cleaning, it takes the next erase block that is, going on from the last one that it found that way. That needn't be the emptiest.
- The erase block that was erased last is written first. So a host that cleans sooner than it has to wears a few erase blocks, while others stay unused.
- A full forwarding table only holds up a move that needs a notice. Cleaning can still move a root, or erase an erase block that has no blocks left.
- The same calls always give the same names and moves.
- A volume needs pages of at least 16 bytes, and a device with no blocks and an empty root 0. It sets aside capacity for its saved map, which takes about 8 bytes a block, but wear can use that up.
- A volume's block that was never written, or was trimmed, reads as none and not as zeros. A block number outside the volume is the caller's bug, and panics.
- `Volume.open` refuses a device on which someone has added blocks, or has made a saved name stale, since the volume was closed. It also refuses, as `:damaged`, a saved map that leads to a page without the map's own tag, or whose pages go on past the volume's size.
- `Volume.open` frees the saved map, so on worn-out flash even a volume that was only read may fail to close again. A caller that goes on using the volume after a close, or the device after an open, has a separate copy of the whole simulation.
