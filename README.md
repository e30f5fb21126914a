# nameless

This package simulates a flash drive that chooses each block's address. It's for storage researchers who want to try such an interface, and to measure the extra writes and the wear that a load causes.

A file system and a flash drive usually each keep a map of the same data. Here only the *host* has one, which is the program that uses the drive. The drive, called the *device*, puts each write where it likes, and returns that place as the block's *name*. When it moves a block, it queues a *notice* in its *forwarding table*, and the old name keeps working until the host acknowledges that. The device's memory is under 50 KB with the default table, however large the flash is.

It's proved that a block keeps its data through any moves, that a stale name never reads someone else's, and that no notice is lost. Lifetime and speed are only measured. [What's proved](#whats-proved) and [What's only tested](#whats-only-tested) have the full lists.

## A first run
This program makes 20,000 random writes to a disk of 1,600 blocks, and reports the work that they cost the flash. First make a project, and add the package to it.

```sh
stet new trial tool empty
cd trial
stet add PATH/TO/THIS/FOLDER lab/nameless
```

Then put this in src/main.stet.

```stet
import random
import lab/nameless { Device, Geometry, Volume }

fn main() {
  device = Device.new(Geometry { erase_blocks: 64, pages_per_erase_block: 32, page_size: 512 })
  var volume = Volume.new(device, 1600), rng = random.new(1)
  for step in 0..20_000 { volume.write(rng.below(1600), List.filled(512, u8(step % 256))) }

  counts = volume.device.counts
  Console.print("{counts.writes} writes, {counts.moves} moves, {counts.erases} erases")
}
```

Run it with `stet run`, and it prints this.

```text
20000 writes, 24380 moves, 1324 erases
```

So the flash wrote about 2.2 pages for each one that the host did. You can run the other programs on this page in the same way.

## How the flash works
- Flash is written a *page* at a time, and each of your blocks takes one page. A page can't be written again until it has been erased.
- An *erase block* is a run of pages that can only be erased together. Each can stand a limited number of erases, which is the flash's *endurance*, and is then worn out.
- A page is *live* while it holds data that's in use. Freeing or replacing a block leaves a *freed* page, which is of no use until its erase block is erased.
- *Cleaning* gets those pages back, by moving an erase block's live pages elsewhere and then erasing it. An erase block is *worth cleaning* if it's full, has a freed page and can be erased again. If the forwarding table fills up, the cleaner *waits* for the host to acknowledge a notice.
- The *capacity* is the most blocks that the device can store. The *room* is the number of pages that you can write before it has to clean. A write that has no room cleans for itself.
- *Cold data* is data that's seldom or never replaced. Its erase blocks have no freed pages, so they aren't cleaned, and the others take all the wear.
- A *root* is one of four fixed addresses, where a host can keep what it needs to find everything else.

**Don't clean once for each write.** One freed page makes an erase block worth cleaning, so that wears the flash out. If its host cleans and repairs before each write, the lifetime experiment below, with no gap, ends after 36,069 writes, and not 1.32 million.

## With the supplied host
A `Volume` makes the device look like an ordinary disk of numbered blocks. It keeps the one large map, at 8 bytes a block, and repairs it from the notices.

| Call | What it does |
|-|-|
| `Volume.new(device, size)` | Makes a volume of numbered blocks, up to `Volume.max_size(device)` of them. |
| `write(block, bytes)`, `read(block)`, `trim(block)` | Work as on a disk. A block is exactly one page. |
| `repair()`, `clean()` | Handle the waiting notices, or clean one erase block, sooner than `write` would. |
| `clean_erase_block(erase_block)` | Cleans the erase block that you pick, as described below. |
| `close()`, `Volume.open(device)` | Save the map on the device under root 0, and find it again. |

**Don't acknowledge a notice on a closed volume's device,** even if it's waiting. The saved map still has the old names, and acknowledging gives one up, so `Volume.open` may then refuse the volume as `:damaged`. Open the volume instead, call `repair()`, and ask the volume to go on cleaning. Then close it again.

### Getting a volume or a device back
`close` can fail on flash that's nearly worn out, since a volume holds back no erased pages for its map, which would distort the amplification that you measure. Its failure is a `CloseRefused`, which has the `reason` and the `volume`. You can go on using that volume, and try to close it again.

`Volume.new` and `Volume.open` fail with a `DeviceRefused`, which has the `reason` and the `device`, just as you gave it. The reason is `:small_pages`, `:too_large`, `:in_use`, `:no_volume` or `:damaged`.

```stet
import lab/nameless { CloseRefused, Device, DeviceRefused, Geometry, Volume }

fn main() {
  blank = Device.new(Geometry { erase_blocks: 8, pages_per_erase_block: 4, page_size: 16, endurance: 0 })
  var disk = Volume.open(blank) catch DeviceRefused { reason: :no_volume, device } {
    Volume.new(device, 2)
  }

  loop { disk.write(0, "sixteen bytes ok") catch :worn_out { break } }

  _ = disk.close() catch CloseRefused { reason, volume } {
    Console.print("not closed: {reason}")
    if volume.read(0) is some(bytes) { Console.print("block 0: {bytes.utf8_lossy()}") }
  }
}
```

None of this copies the flash. Go on with the value that comes back, because if you use the one that you passed in again (`blank` or `disk` here), Stet has to copy it for the call.

## With a host of your own
Tag each write with something that says which pointer is its own. When the device is `:waiting`, repair those pointers and acknowledge.

```stet
import lab/nameless { Device, Geometry, Name }

fn store(edit device: Device, edit names: Map<u64, Name>, key: u64, bytes: [u8]) {
  loop {
    name = device.write(key, bytes) catch :waiting {
      while device.notice() is some(notice) {
        // A notice can be about a block that has since been replaced, so compare the names.
        if names.get(notice.tag) == notice.old_name { names[notice.tag] = notice.new_name }
        device.acknowledge(notice)
      }

      continue
    }

    if names.get(key) is some(previous) { _ = device.free(previous) }
    names[key] = name
    return
  }
}

fn main() {
  geometry = Geometry { erase_blocks: 8, pages_per_erase_block: 8, page_size: 8 }
  var device = Device.new(geometry, forwarding_limit: 4), names = Map<u64, Name>()
  for step in 0..1000 { store(edit device, edit names, u64(step * step % 79), u64(step).le_bytes()) }
  Console.print("{device.used} blocks are stored, after {device.counts.moves} moves")
}
```

| Call | What it does |
|-|-|
| `Device.new(geometry, forwarding_limit, samples, wear_gap)` | Makes a device. By default 1024 moves can wait, the cleaner takes the emptiest of 32 random erase blocks, and [wear isn't leveled](#leveling-the-wear). |
| `write(tag, bytes)` | Stores a page and returns its name, cleaning first if it has to. It fails with `:wrong_size`, `:full`, `:waiting` or `:worn_out`. |
| `read(name)`, `tag(name)`, `locate(name)` | Return the block's data, its tag or its newest name, or none for a stale name. |
| `free(name)` | Gives up a block, by any name that still works. |
| `pending()`, `notice(position)`, `acknowledge(notice)` | Count, read and acknowledge notices. Read any of them, but acknowledging any but the oldest fails with `NotOldest`. |
| `write_root(root, bytes)`, `read_root(root)`, `clear_root(root)` | Use the roots 0 to 3, which never need repair. |
| `clean()`, `make_room(n)`, `room()` | Clean one erase block, clean until n writes need no cleaning, or say how many need none now. |
| `clean_erase_block(erase_block)`, `usage_of(erase_block)` | Clean the erase block that you pick, or say how many of its pages are written and live. |
| `capacity`, `used`, `counts` | Report space and work. |
| `wear_gap()`, `most_erases()`, `fewest_erases()`, `erases_of(erase_block)` | Report wear. The first is none without a gap, and the last is none outside the flash. |

`name.bits()` and `Name.from_bits(n)` let you keep names inside blocks.

demo/main.stet follows one block through a move. To see that, run `stet run demo/main.stet` in this folder.

### If your host saves its repairs
If your host has to write its repaired pointers before it acknowledges, keep `room()` above one erase block plus those writes, since cleaning uses up room before it gives any back. With a table that's smaller than an erase block, count the writes for each time that it fills.

- **Leave that much of the capacity unused.** `make_room(n)` fails with `:full` if n is more than `capacity - used`, even if the room is already there.
- **It may be that no margin is enough.** With a wear gap of 1, one request for room can level all of your cold data, which gains no room while your saves use it up. With a small table on nearly full flash, such as a table of 4 at 90% full, saves can take more room than cleaning gains, even with no gap. Then the save and the cleaning both wait, or the request goes on cleaning and never gets its room.
- **To get going again, acknowledge without saving.** Repair your pointers in memory, acknowledge the notices and ask for the room again, until that succeeds. Then save. No block is lost, but the pointers that you saved earlier are stale until then.

## Picking what to clean
To try a cleaning policy of your own, call `clean_erase_block` on a device or a volume. A device's `usage_of` gives the pages that an erase block has had `written` since its last erase, and how many of those are `live`, roots included, or none outside the flash. This host takes the erase blocks in turn, which is roughly by age.

```stet
import random
import lab/nameless { Device, Geometry, Volume }

// Goes round the flash from `hand`, and cleans the first erase block that's at most 3/4 live.
fn clean_in_turn(edit volume: Volume, edit hand: Int) {
  count = volume.device.geometry().erase_blocks
  for _ in 0..count {
    hand = (hand + 1) % count
    usage = volume.device.usage_of(hand) else panic("the hand stays on the flash")
    if 4 * usage.live > 3 * usage.written { continue }

    var cleaning = volume.clean_erase_block(hand) catch _ { continue }
    while cleaning is :waiting {
      volume.repair()
      cleaning = volume.clean_erase_block(hand)
    }

    return
  }
}

fn moves(picks_its_own: Bool) -> Int {
  device = Device.new(Geometry { erase_blocks: 64, pages_per_erase_block: 32, page_size: 512 })
  var volume = Volume.new(device, 1600), rng = random.new(1), hand = -1
  page = List.filled(512, u8(0))
  for _ in 0..20_000 {
    if picks_its_own and volume.device.room() == 0 { clean_in_turn(edit volume, edit hand) }
    volume.write(rng.below(1600), page)
  }

  volume.device.counts.moves
}

fn main() {
  Console.print("each in turn: {moves(true)} moves")
  Console.print("the device's choice: {moves(false)} moves")
}
```

This is ordinary cleaning, and returns `:erased` or `:waiting`. After a wait, naming that erase block again goes on from where it stopped, and so does any other cleaning. A request that's refused changes nothing, and fails with the first `CleanError` that applies.

| Reason | When |
|-|-|
| `:outside_flash` | The flash has no erase block of that number. |
| `:unfinished(other)` | The cleaner has taken another erase block, and hasn't finished it. Naming that one always goes on with it, whoever chose it. |
| `:not_worth_cleaning` | It isn't full, has no freed page or is worn out. |
| `:ahead_in_wear` | The device has a wear gap, and one more erase would pass it. Name another, or call `clean()`, which levels when it has to. |

## Leveling the wear
Give a device a `wear_gap`, from 1 up, and the erase counts of two erase blocks never differ by more than that. To keep the gap, the cleaner sometimes moves cold data so that its erase block can be used too, which is called *leveling*. If much of your data is cold, start with a gap of 16, which can more than triple the flash's lifetime.

This experiment wears out a volume of which nine tenths never changes.

```stet
import random
import lab/nameless { Device, Geometry, Volume, WearGap }

fn wear_out(wear_gap: WearGap?) {
  geometry = Geometry { erase_blocks: 256, pages_per_erase_block: 64, page_size: 128, endurance: 300 }
  var volume = Volume.new(Device.new(geometry, wear_gap: wear_gap), 13_107), rng = random.new(1)
  page = List.filled(128, u8(0))
  for block in 0..volume.size() { volume.write(block, page) }
  loop { volume.write(rng.below(1310), page) catch :worn_out { break } }

  device = volume.device
  Console.print("{device.counts.writes} writes, {device.counts.leveling_moves} leveling moves")
  Console.print("  each erase block has {device.fewest_erases()} to {device.most_erases()} erases")
}

fn main() {
  wear_out(none)
  wear_out(16)
}
```

```text
1315079 writes, 0 leveling moves
  each erase block has 0 to 300 erases
4371364 writes, 210816 leveling moves
  each erase block has 288 to 300 erases
```

### Choosing a gap
These are the writes that succeed on that flash, in millions. The program above is the third load.

| The later writes go to | No gap | Gap 1 | 2 | 4 | 16 | 64 |
|-|-|-|-|-|-|-|
| any block, evenly | 1.85 | 1.81 | 1.85 | 1.86 | 1.85 | 1.85 |
| the first tenth, nine times in ten | 1.39 | 1.39 | 1.43 | 1.43 | 1.42 | 1.40 |
| the first tenth only | 1.32 | 1.34 | 3.03 | 3.87 | 4.37 | 4.13 |
| block 0 only | 1.02 | 1.00 | 2.96 | 3.95 | 4.54 | 4.30 |
| each block in order, round and round, on a volume of 15,000 | 4.79 | 4.93 | 3.91 | 2.93 | 4.79 | 4.79 |

A gap of 1 buys nothing, since all the cold data has to move for each erase that the others get. A wide gap leaves more erases unused at the end, and one above the endurance never moves cold data.

**A gap can also cost much of the lifetime,** as a gap of 4 does in the last load. The device can't know which data will stay cold, so it may level blocks that are just about to be replaced. Measure your own load with and without the gap.

### What a gap costs
The capacity is the same, `room()` is one page less, and a `clean` may gain no room. Leveling makes ordinary moves, which send notices and wait for a full table. `counts.leveling_moves` and `counts.leveling_erases` are those of erase blocks that had no freed page when the cleaner took them, and `moves` and `erases` include them.

A write that has no room can, at worst, clean every erase block once, and so move all of your data, waiting each time that the table fills. A gap of 1 comes close: in the runs above, one write erased 204 of the 256 erase blocks. With the other gaps, no write erased more than 2 in the first four loads, or 120 in the last. Without a gap, none erased more than 1.

### If your host decides when or what to clean
The gap always holds, but the lifetime that it buys depends on your host. To keep spare room, ask for it before each write. With a gap of 16, the third and fourth loads then get over 4.3 million writes, for any fixed amount from 1 to 129 blocks.

Cold data only moves during cleaning, so **a host that writes more than an erase block between cleanings, or during every wait, gets a shorter life.** It fills some of the worn erase blocks before the cold data can. A host that picks what to clean can lose all that the gap buys, since naming an erase block never starts leveling. These figures are for the third load, with a gap of 16 and 64 pages in an erase block.

| The host | Writes, in millions |
|-|-|
| asks for room for 64 when it has less than 32 | 4.35 |
| asks for room for 96 when it has less than 32 | 2.65 |
| asks for room for 128 when it has none | 2.98 |
| keeps more than an erase block of room, with a table of 4, and writes each time that the cleaner waits | as few as 2.57 |
| picks what to clean, with `clean_in_turn` above | 1.30 |

### How the device levels
The cleaner passes over an erase block that's the whole gap ahead of the least worn one. It takes the least worn, with or without a freed page, in two cases:
1. Every erase block that's worth cleaning is the whole gap ahead.
2. The least worn is full, and its pages could move into an erase block that's the whole gap ahead, because that one is partly written or is the next to be begun.

So cold data rests in the most worn erase blocks while the others catch up. When no erase block is worth cleaning, nothing is leveled.

Erase blocks are begun in the order in which they were erased, but one that's partly written may be set aside so that cold data gets a worn one to itself. So two can be partly written. If those tie up so many freed pages that there's no other way to make room within the capacity, the device fills one with *padding* and cleans it. Each page of padding counts in `moves`, and has no notice.

## Speed
bench/main.stet overwrites a volume at random, with 256 pages in an erase block. Amplification is the pages that the flash writes for each one that the host does. The times are the simulator's own on one core, and include cleaning and repair. A read returns the data without copying it. The whole flash is held in memory, at 16 bytes more than its size for each page.

| Pages | Page size | Full | Amplification | Write | Read |
|-|-|-|-|-|-|
| 1 million | 128 | 80% | 2.68 | 200 ns | 45 ns |
| 1 million | 128 | 90% | 5.12 | 250 ns | 50 ns |
| 16 million | 128 | 80% | 2.68 | 310 ns | 90 ns |
| 1 million | 4096 | 80% | 2.68 | 960 ns | 65 ns |

The benchmark also runs each load with a wear gap of 16. That changes the amplification by 0.01 at most, and the times by less than their noise.

Reading by an old name takes a step for each of that block's moves that hasn't been acknowledged, so with a very large `forwarding_limit`, repair sooner than you have to. When few erase blocks are worth cleaning, or none is, one `clean` may read every erase block's header.

## What's proved
These hold for every geometry and endurance, with any wear gap or none, and for any sequence of calls. The claims are in proved.stet, device.stet, device/reports.stet, device/cleaner.stet and volume.stet.

**Names and notices**
- A name reads as what was written under it, through any number of moves, until its block is freed or the notice with that old name is acknowledged.
- After that it reads as nothing, forever, and freeing it changes nothing. A write never gets a name that was given before.
- If a block isn't where a working name says, a notice about that name is waiting. The notice has the block's tag, and its new name reads the same data.
- A notice leaves the queue only when it's acknowledged. The queue never passes its limit, and a call says that it's waiting only when the queue is full.
- A root keeps its data until it's written or cleared.

**Room and wear**
- `used` is the number of blocks that are stored, and a write of the right size fails with `:full` just when that's the capacity.
- Below the capacity, such a write succeeds if `room()` isn't 0. Otherwise it can fail only with `:waiting` or `:worn_out`.
- A host that acknowledges a notice each time that a write waits can't be kept waiting forever.
- A host that can't save its repairs can always go on by making them in memory and acknowledging. Its pointers keep their blocks, and it gets any room within the unused capacity and can then write a root, unless the flash has worn out. That a margin lets it save first is only tested.
- While `room()` isn't 0, a write to a block or a root takes one page of it, and moves and erases nothing. `make_room` changes nothing if the room is already there. One `clean` takes less than an erase block of room.
- `:worn_out` comes only when no erase block is worth cleaning, and worn-out ones hold so many freed pages that what's left of the capacity is too small. No erase block is erased more often than its endurance.
- With a wear gap, the most worn and least worn erase blocks are within it after every call, even one that waits or fails. When a call fails with `:worn_out`, every erase block is within the gap of its endurance.
- With a gap, the cleaner chooses the least worn erase block in the two cases that "How the device levels" gives, and otherwise one that's worth cleaning. That it looks at just the erase blocks that are partly written or next to be begun is only tested.
- One `clean` erases one erase block at most. There's nothing to clean just when no erase block is worth cleaning, and then no count changes. A host that cleans and acknowledges always gets there.
- `counts` has the number of writes that succeeded, roots included, the number of other pages that the flash has written, and the number of erases. The leveling moves and erases are no more than those totals, and are 0 without a gap.
- Once a device is made, no call that changes it allocates memory.

**Naming an erase block**
- A device or a volume refuses a request just when one of the four reasons above applies, and gives the first. A refusal changes nothing, so later calls go as if you had never asked.
- Any other request erases the erase block that you named, or takes it and waits because the queue is full. No other erase block is erased.
- If you acknowledge a notice after each wait and ask the device again, that erase block gets erased. That `repair()` does the same for a volume is only tested.
- `usage_of` gives the number of pages written since the last erase, and the number that hold a block or a root.

**Volumes**
- A block reads as the last thing that was written to it, or as none if it's new or trimmed. Nothing else changes it, including repair, cleaning and a write that fails.
- A write of the right size, or a `close`, fails only with `:worn_out`, and only as above.
- A `close` that fails hands back a volume with the same size and blocks. Its device has the same roots, `used` and number of writes, so no part of the map was written.
- When `Volume.new` or `Volume.open` refuses, the device that comes back is identical to the one that was given.
- A volume that was closed can be opened, with the same size and blocks, if the device has done nothing but clean in between.
- `Volume.open` succeeds only if root 0 leads to a whole map, each name in it leads to a block with the right tag, and the device has no other blocks. The volume then has just those blocks. There's no checksum, so someone who rewrites the root or the map to match can still change a volume.
- A volume leaves roots 1 to 3 alone.

**No panics or endless loops**
- Every call that changes a device or a volume ends without a panic, and so does reading a block, a root or a notice. That includes `Volume.open`, whatever is on the device. So the device never asks the chip to write over a live page, or to erase one.
- That leaves out a block number outside the volume, an argument outside its type's range, such as root 4, a running total that reaches 2^63, running out of memory, and `Device.new`, which needs memory for the whole flash.

## What's only tested
- That the device's memory is under 50 KB, and the same for any size of flash.
- That the cleaner takes the emptiest of its samples. The proofs only say when it takes the least worn, and that any other is worth cleaning. So amplification, lifetime and speed are only measured.
- That a device with a gap begins its erase blocks in the order of their erases, that it keeps cold data apart, when it pads, which moves and erases it counts as leveling, and that one write erases no erase block twice.
- Which reason `Volume.open` or `Volume.new` gives when it refuses a device.
- That those two and `close` don't copy the flash.

The device is also tested against plain models of its names, its wear and its refusals, and the volume against a plain array. Those tests run with and without a gap, both on flash that lasts and on flash that wears out. Scripts check what's too large for them.

| Script | What it checks |
|-|-|
| test/readme_figures.stet | The first program and the lifetime experiment give the output above, and the hosts that ask for room for 64 and for 96 get their lifetimes. |
| test/lifetime.stet | A gap of 16 gives about the lifetimes in the table, under the first four loads. |
| test/spare_room.stet | Hosts that ask for spare room before each write get at least 4 million writes. |
| test/any_spare_room.stet | Spare room costs at most 5% of the lifetime, on 300 random choices of flash, gap, table and load. |
| test/saving_host.stet | A host that keeps its margin can save its repairs, and one whose margin runs out can go on. |
| test/large_volume.stet | A volume on a million pages keeps every block through cleaning, closing and opening. |
| test/worn_out.stet | Every block can still be read after 256 MiB of flash wears out and `close` fails. |
| test/cold_data.stet | The cleaner doesn't search a million cold erase blocks again for each one that it cleans. |
| test/long_leveling.stet | Leveling a million erase blocks takes time in proportion to their number. |
| test/named_cleaning.stet | Cleaning a million erase blocks by name does too, and keeps every block. |
| slow/every_spare_room.stet | Every amount of spare room from 1 to 129 gets at least 4 million writes. You build and run this one by hand. |

Power cuts, bit errors and timing aren't simulated.

## Working on the package
Run `stet prove --thorough` for the proofs, and `stet test --thorough --scripts` for the tests and the scripts. NOTES.md has the rules that a change has to keep.

| Where | What's there |
|-|-|
| nameless.stet | It lists what users can import. |
| device.stet | It has the device's state and the host's calls. Its other jobs, such as cleaning and placing pages, each have a file in device/. |
| flash.stet, forwarding.stet, frontier.stet, chooser.stet, leveler.stet | These are the chip, the table of notices, the erased pages, the choice of what to clean and the wear gap. |
| volume.stet | It has the supplied host, whose saved format is in volume/saved_map.stet. |
| proved.stet, proofs/ | These are the promises about any number of calls, and the lemmas behind the claims. |
| tests/ | It has the device's models, the tests that span modules, and the helpers that tests and scripts share. |
