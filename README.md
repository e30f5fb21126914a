# nameless

A simulated flash device that chooses each block's address, for storage researchers.

A file system and a flash drive usually each keep a map of the same data. Here the drive has none. It puts each write where it likes, and returns that place as the block's *name*. When cleaning moves a block, the drive queues a *notice*, and forwards the old name until the host acknowledges it. The drive's memory is four roots, that forwarding table and a few counters: under 50 KB with the default table, however large the flash is.

Add the package to a program with `stet add PATH/TO/THIS/FOLDER lab/nameless`.

## With the supplied host
A `Volume` keeps the one large map, at 8 bytes a block, and repairs it from the notices.

```stet
import random
import lab/nameless { Device, Geometry, Volume }

fn main() {
  device = Device.new(Geometry { erase_blocks: 64, pages_per_erase_block: 32, page_size: 512 })
  var volume = Volume.new(device, 1600), rng = random.new(1)
  for step in 0..20_000 { volume.write(rng.below(1600), List.filled(512, u8(step % 256))) }

  counts = volume.device.counts
  Console.print("{counts.writes} writes, {counts.moves} moves, {counts.erases} erases")
}
```

| Call | What it does |
|-|-|
| `Volume.new(device, size)` | Makes a volume of numbered blocks, up to `Volume.max_size(device)` of them. |
| `write(block, bytes)`, `read(block)`, `trim(block)` | Work as on a disk. A block is exactly one page. |
| `repair()`, `clean()` | Handle the waiting notices, or clean one erase block, sooner than `write` would. |
| `close()`, `Volume.open(device)` | Save the map on the device under root 0, and find it again. |

## With a host of your own
Tag each write with something that says which pointer is its own. When the device is `:waiting`, repair those pointers and acknowledge.

```stet
import lab/nameless { Device, Geometry, Name }

fn store(edit device: Device, edit names: Map<u64, Name>, key: u64, bytes: [u8]) {
  loop {
    name = device.write(key, bytes) catch :waiting {
      while device.notice() is some(notice) {
        // A notice can be about a block that has since been replaced, so compare the names.
        if names.get(notice.tag) == notice.old_name { names[notice.tag] = notice.new_name }
        device.acknowledge(notice)
      }

      continue
    }

    if names.get(key) is some(previous) { _ = device.free(previous) }
    names[key] = name
    return
  }
}

fn main() {
  geometry = Geometry { erase_blocks: 8, pages_per_erase_block: 8, page_size: 8 }
  var device = Device.new(geometry, forwarding_limit: 4), names = Map<u64, Name>()
  for step in 0..1000 { store(edit device, edit names, u64(step * step % 79), u64(step).le_bytes()) }
  Console.print("{device.used} blocks are stored, after {device.counts.moves} moves")
}
```

| Call | What it does |
|-|-|
| `Device.new(geometry, forwarding_limit, samples)` | Makes a device. By default 1024 moves can wait, and the cleaner takes the emptiest of 32 random erase blocks. |
| `write(tag, bytes)` | Stores a page and returns its name, cleaning first if it has to. It fails with `:wrong_size`, `:full`, `:waiting` or `:worn_out`. |
| `read(name)`, `tag(name)`, `locate(name)` | Return the block's data, its tag or its newest name, or none for a stale name. |
| `free(name)` | Gives up a block, by any name that still works. |
| `pending()`, `notice(position)`, `acknowledge(notice)` | Count, read and acknowledge notices. Read any of them, but acknowledge the oldest first. |
| `write_root(root, bytes)`, `read_root(root)`, `clear_root(root)` | Use the fixed addresses 0 to 3, which never need repair. |
| `clean()`, `make_room(n)`, `room()` | Clean one erase block, clean until n writes need no cleaning, or say how many need none now. |
| `capacity`, `used`, `counts`, `most_erases()` | Report space, work and wear. `Geometry`'s `endurance` limits the erases of each erase block. |

`name.bits()` and `Name.from_bits(n)` let you keep names inside blocks. If your host has to write its repaired pointers before it acknowledges, keep `room()` above one erase block plus those writes, since cleaning uses up room before it gives any back.

demo/main.stet follows one block through a move. To build it, run `stet build demo/main.stet -o tmp/demo`.

## Speed
bench/main.stet overwrites a volume at random, with 256 pages in an erase block. Amplification is the pages that the flash writes for each one that the host does. The times are the simulator's own on one core, and include cleaning and repair. A read returns the data without copying it. The whole flash is held in memory, at 16 bytes more than its size for each page.

| Pages | Page size | Full | Amplification | Write | Read |
|-|-|-|-|-|-|
| 1 million | 128 | 80% | 2.68 | 200 ns | 45 ns |
| 1 million | 128 | 90% | 5.12 | 250 ns | 50 ns |
| 16 million | 128 | 80% | 2.68 | 310 ns | 90 ns |
| 1 million | 4096 | 80% | 2.68 | 960 ns | 65 ns |

## What's proved
These hold for every geometry, and for any sequence of calls on a `Device` that return. proved.stet and device.stet have the claims.
- A name reads as what was written under it, through any number of moves, until its block is freed or the notice with that old name is acknowledged.
- After that it reads as nothing, forever, and freeing it changes nothing. A write never gets a name that was given before.
- If a block isn't where a working name says, a notice about that name is waiting, and the notice's new name reads the same data.
- A notice leaves the queue only when it's acknowledged. The queue never passes its limit, and `clean` says that it's waiting only when the queue is full.
- A root keeps its data until it's written or cleared.
- A write of the right size succeeds if the device is below its capacity and `room()` isn't 0.
- Once a device is made, no call that changes it allocates memory.

## What's only tested or checked
- The simulated chip checks on every call that no live page is written over or erased, and panics if one would be. That the device never asks it to, or panics in any other way, is tested against a plain model.
- That cleaning can always make room within the capacity is tested, as are the tags in notices, wear, and the device's memory being the same for any size of flash.
- All of `Volume` is only tested, against a plain array, on up to a million pages.

Power cuts, bit errors, timing and wear leveling aren't simulated.
