# Notes

## Open questions about the spec
- **Does anything have to survive a power cut?** SPEC.md doesn't mention one, so none is simulated. A host can be closed and opened again on the same device, but the device itself never restarts.
- **May a host acknowledge moves in any order?** SPEC.md doesn't say. It has to acknowledge them oldest first, and any other order is refused, since an older name may lead through a newer one. It can read all the waiting notices beforehand.
- **Is a count for each erase block too much device memory?** We read "only a few fixed roots and the temporary forwarding entries" strictly, so it is. What the cleaner needs to know about a page or an erase block is kept on the flash. That assumes flash whose spare bytes can be marked after the page has been written.

## Rules that must always hold
1. A block reads back as I wrote it until I free it, wherever cleaning has put it.
2. My old name keeps working until I acknowledge the move, even if the block moves again.
3. A stale name never gives me someone else's data, and never lets me free it.
4. I'm told of every move. When the forwarding table is full, cleaning waits, and no notice is dropped.
5. The device's memory doesn't grow with the size of the flash, or with use.
6. If I stay within the capacity and acknowledge my notices, I can keep writing until the flash wears out.
7. The supplied host gives me the last thing that I wrote to each block, and I never have to handle a move.
