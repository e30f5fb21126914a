# Notes

## Open questions about the spec
- Does "any spare room up to two erase blocks" cover a host that uses its room up before it asks again? It's taken to mean one that asks before each write. A host that writes more than an erase block between cleanings begins worn erase blocks before cold data can, and may get 3 million writes and not 4. So may one that writes during every wait of a tiny table. README.md has the figures. To help those, the device would have to begin erase blocks out of order, or level at other times.
- Is padding acceptable? Keeping cold data apart can leave two erase blocks partly written, and freed pages in those can't be recovered until they're full. So that this never costs capacity, the device pads one when nothing else would make the room, and counts those pages in `moves`.

## Rules that must always hold
1. A block reads back as I wrote it until I free it, wherever cleaning has put it.
2. My old name keeps working until I acknowledge the move, even if the block moves again.
3. A stale name never gives me someone else's data, and never lets me free it.
4. I'm told of every move. When the forwarding table is full, cleaning waits, and no notice is dropped.
5. The device's memory doesn't grow with the size of the flash, or with use. Counts for each page or erase block belong on the flash.
6. If I stay within the capacity and acknowledge my notices, I can keep writing until the flash wears out.
7. The supplied host gives me the last thing that I wrote to each block, and I never have to handle a move.
8. A close that fails never costs me a block that I could read before it.
9. When making or opening a volume is refused, I get my device back just as I gave it.
10. The most worn and least worn erase blocks never differ by more than my wear gap, if I gave one. The other rules hold with a gap too.
11. When I name an erase block to clean, my request erases no other.
12. After such a request is refused, later calls give the same names and moves as if I had never asked.

## Other rules that a user would notice
- A device's capacity is its pages, less two erase blocks and a page for each root. A geometry that leaves none is refused. Flash has fewer than 2^32 pages, since a name has 32 bits for the page.
- A name belongs to the device that gave it. On another device it may be some other block's name. Names aren't secret, and can be guessed.
- Power cuts aren't simulated. A volume can be closed and opened again, but the device itself never restarts.
- Moves are acknowledged oldest first, and any other order is refused.
- Freeing a block leaves its notices in the queue, and they still have to be acknowledged.
- A write that fails with `:waiting` or `:worn_out` may have cleaned, and so may have added notices.
- A worn-out erase block is never cleaned again, but its blocks can still be read.
- The flash has worn out when a write has no room, and no erase block is worth cleaning or has to be padded. With a wear gap, every erase block is then within the gap of its endurance. Without one, those full of data that never changes may still have most of their life.
- A request to clean a named erase block is refused for the first of these that applies: the number is outside the flash; the cleaner has taken another and hasn't finished it; it isn't worth cleaning; it's the whole wear gap ahead.
- Naming the erase block that the cleaner has already taken always goes on with it. If it was taken for leveling, it needs no freed page, and still counts as leveling.
- Naming an erase block never starts leveling, even when its pages will go into one that's the whole gap ahead. So a host can't have one with no freed page cleaned, and has to leave that to `clean` or a write.
- A request that waits has taken its erase block, even if it has moved nothing yet. A volume's request waits too, as its `clean` does, until a `repair` or a write that needs the room.
- An erase block's written and live pages are those on the flash now. A block that has moved counts only where it went, even while its old name works.
- If none of the cleaner's samples is worth cleaning, it takes the next erase block that is, going on from the last one that it found that way. That needn't be the emptiest. With a wear gap, it passes over those that the gap doesn't let it erase yet.
- Without a wear gap, the erase block that was erased last is written first. So a host that cleans sooner than it has to wears a few erase blocks, while others stay unused. With a gap, erase blocks are begun in the order in which they were erased, and new ones come first, from number 0 up. Two can be partly written at once.
- A wear gap is a whole number from 1 up. It leaves the capacity as it is, and takes one page of room.
- With a gap, the cleaner may take a full erase block that has no freed page, so a `clean` may gain no room. Its moves are ordinary ones. They and its erase count as leveling, even if the host frees one of its pages while the cleaner waits.
- With a gap, cold data moves before it has to: when the cleaner chooses, it takes the least worn erase block, if that's full, whenever one that's partly written or next to be begun is the whole gap ahead. Of several that are least worn, it's the first. A gap above the endurance never moves cold data.
- Only a call that needs room pads an erase block, so `clean` never does. It pads the less worn of the two. That doesn't count as leveling.
- There's nothing to clean exactly when no erase block is worth cleaning, whether or not the gap allows that erase yet. So an idle device doesn't wear itself.
- The gap is never a reason to refuse a write, a request for room or a close.
- A full forwarding table only holds up a move that needs a notice. Cleaning can still move a root, or erase an erase block that has no blocks left. But it finishes the erase block that it has taken first, even one that it took for leveling.
- The same calls always give the same names and moves.
- A volume needs pages of at least 16 bytes, and a device with no blocks and an empty root 0. It sets aside capacity for its saved map, which takes about 8 bytes a block, but wear can use that up.
- A volume on worn flash needn't be able to close. It takes writes for as long as it can, and holds back no erased pages for its map, since that would distort the amplification that researchers measure.
- A `close` that fails hands back the reason and an ordinary volume, with the same size, blocks and roots. It may have cleaned and repaired, but it has written no part of the map.
- A refused `Volume.new` or `Volume.open` hands back the reason and the device, and later calls give the same names and moves as if it had never been tried.
- `Volume.new`, `Volume.open` and `close` never copy the flash, and nor does taking back what they hand over. But a caller that goes on using the value that it passed in has a separate copy of the whole simulation.
- A volume's block that was never written, or was trimmed, reads as none and not as zeros. A block number outside the volume is the caller's bug, and panics.
- `Volume.open` refuses a device on which someone has added blocks, or has made a saved name stale, since the volume was closed. It also refuses, as `:damaged`, a saved map that leads to a page without the map's own tag, or whose pages go on past the volume's size.
- `Volume.open` frees the saved map, so on worn-out flash even a volume that was only read may fail to close again.
