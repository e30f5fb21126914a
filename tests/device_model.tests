// Compares the device with a plain model of SPEC.md, which knows nothing of pages or erase blocks.
// It has only the blocks that were written, and the names that the device has promised will work.

import nameless { Device, Endurance, Geometry, Name, Notice, Root, WriteError }
import random
import ./support { repair_all }

// Its names run from the oldest that still works to the newest.
type Block { tag: u64, bytes: List<u8>, names: List<Name>, is_freed: Bool = false }

type Model {
  limit: Int,
  wear_gap: Int?,
  blocks: List<Block> = [],
  notices: List<Notice> = [],
  every_name: List<Name> = [],
  roots: Map<Int, List<u8>> = Map(),
}

fn Model.owner(self, name: Name) -> Size? {
  @blocks.find_where(block => not block.is_freed and block.names.has(name))
}

fn Model.used(self) -> Int { @blocks.count(block => not block.is_freed) }

fn Model.add_name(edit self, name: Name) {
  expect not @every_name.has(name)
  @every_name.push(name)
}

// A number picks one of the names that have been given, counting back from the newest.
type Step =
  | write
  | free(u8)
  | write_root(Root, u16)
  | clear_root(Root)
  | clean
  | clean_erase_block(u8)
  | make_room(u8)
  | acknowledge
  | acknowledge_all

fn Model.take_step(edit self, edit device: Device, step: Step) {
  match step {
    :write => @write(edit device)
    :free(pick) => if not @every_name.is_empty() {
      name = @every_name[@every_name.size - 1 - Int(pick) % @every_name.size]
      expect device.free(name) == (@owner(name) is not none)
      if @owner(name) is some(owner) { @blocks[owner].is_freed = true }
    }
    :write_root(root, value) => @write_root(edit device, root, value.le_bytes())
    :clear_root(root) => {
      device.clear_root(root)
      _ = @roots.swap_remove(root)
    }
    :clean => if device.clean() == :waiting { expect device.pending() == @limit }
    :clean_erase_block(pick) => {
      erase_block = Int(pick) % device.geometry().erase_blocks
      if device.clean_erase_block(erase_block) == :waiting { expect device.pending() == @limit }
    } catch _ {
      expect device.pending() == @notices.size
    }
    :make_room(pick) => @make_room(edit device, Int(pick) % (device.capacity + 2))
    :acknowledge => @acknowledge(edit device)
    :acknowledge_all => while not @notices.is_empty() { @acknowledge(edit device) }
  }

  @take_new_notices(device)
  @compare(device)
}

fn Model.write(edit self, edit device: Device) {
  tag = u64(@blocks.size)
  bytes = copy u16(@blocks.size).le_bytes()[..]
  had_room = device.room() > 0
  name = device.write(tag, bytes) catch error {
    expect error == if @used() == device.capacity { :full } else { @why_no_room(device, 1) }
    if error is not :full { expect not had_room }
    return
  }

  expect @used() < device.capacity
  if had_room { expect device.pending() == @notices.size }
  @add_name(name)
  @blocks.push(Block { tag, bytes, names: [name] })
}

fn Model.write_root(edit self, edit device: Device, root: Root, bytes: [u8]) {
  device.write_root(root, bytes) catch error {
    expect error == @why_no_room(device, 1)
    return
  }

  @roots[root] = bytes
}

fn Model.make_room(self, edit device: Device, blocks: Size) {
  device.make_room(blocks) catch error {
    is_full = @used() + blocks > device.capacity
    expect error == if is_full { :full } else { @why_no_room(device, blocks) }
    return
  }

  expect device.room() >= blocks and @used() + blocks <= device.capacity
}

// The one error that's right for a device that stopped cleaning before it had this much room.
fn Model.why_no_room(self, device: Device, blocks: Size) -> WriteError {
  expect device.room() < blocks
  var trial = copy device
  cleaning = trial.clean()
  if cleaning is :nothing_to_clean {
    expect device.most_erases() == device.geometry().endurance
    return :worn_out
  }

  expect cleaning == :waiting and device.pending() == @limit
  :waiting
}

fn Model.acknowledge(edit self, edit device: Device) {
  notice = @notices.first() else return
  device.acknowledge(notice)
  @blocks[Int(notice.tag)].names.retain(name => name != notice.old_name)
  @notices.remove(0)
}

// Each new notice has to move a live block from its newest name to one that was never used.
fn Model.take_new_notices(edit self, device: Device) {
  for position in @notices.size..device.pending() {
    notice = device.notice(position) else panic("pending counts the notices")
    edit block = @blocks[Int(notice.tag)]
    expect not block.is_freed and block.names.last() == notice.old_name
    block.names.push(notice.new_name)
    @add_name(notice.new_name)
    @notices.push(notice)
  }
}

fn Model.compare(self, device: Device) {
  expect device.used == @used() and device.most_erases() <= device.geometry().endurance
  if @wear_gap is some(gap) { expect device.most_erases() - device.fewest_erases() <= gap }
  expect device.pending() == @notices.size and device.pending() <= @limit
  for position, notice in @notices { expect device.notice(position) == notice }
  for root in 0..4 {
    expect device.read_root(root).map(bytes => copy bytes) == @roots.get(root)
  }

  var working = Set<Name>()
  for block in @blocks {
    if block.is_freed { continue }
    for name in block.names {
      expect device.read(name) == block.bytes[..] and device.tag(name) == block.tag
      expect device.locate(name) == block.names.last()
      working.add(name)
    }
  }

  for name in @every_name { expect working.has(name) or device.read(name) is none }
}

type Small = Int where 1 <= it <= 5

data Shape {
  extra_erase_blocks: Small,
  pages_per_erase_block: Small,
  limit: Small,
  samples: Small,
  wear_gap: Small?,
}

// The smallest of these is the smallest flash that holds the reserve and the four roots.
fn Shape.device(self) -> Device {
  geometry = Geometry {
    erase_blocks: 2 + 4 / @pages_per_erase_block + @extra_erase_blocks,
    pages_per_erase_block: @pages_per_erase_block,
    page_size: 2,
  }

  Device.new(geometry, @limit, @samples, @wear_gap)
}

fn Shape.model(self) -> Model { Model { limit: @limit, wear_gap: @wear_gap } }

test "the device agrees with the model" (shape: Shape, steps: List<Step>) {
  var device = shape.device(), model = shape.model()
  for step in steps { model.take_step(edit device, step) }
}

// Generated lists are too short to reuse a page many times, so the tests below make longer ones.
fn random_step(edit rng: random.Rng) -> Step {
  match rng.below(25) {
    0..=7 => :write
    8..=14 => :free(u8(rng.below(12)))
    15 => :clean
    16 => :make_room(u8(rng.below(256)))
    17 | 18 => :acknowledge
    19 | 20 => :write_root(rng.below(4), u16(rng.below(1000)))
    21 => :clear_root(rng.below(4))
    22 | 23 => :clean_erase_block(u8(rng.below(256)))
    else => :acknowledge_all
  }
}

test "it still agrees after the flash has been written many times over" (shape: Shape, seed: u32) {
  var device = shape.device(), model = shape.model(), rng = random.new(seed)
  for _ in 0..400 { model.take_step(edit device, random_step(edit rng)) }
}

type FewErases = Endurance where it <= 3

test "it still agrees as the flash wears out" (shape: Shape, endurance: FewErases, seed: u32) {
  geometry = Geometry { ..shape.device().geometry(), endurance }
  var device = Device.new(geometry, shape.limit, shape.samples, shape.wear_gap)
  var model = shape.model(), rng = random.new(seed)
  for _ in 0..300 { model.take_step(edit device, random_step(edit rng)) }

  // This uses up whatever life is left, so that every run also tries flash that has worn out.
  for _ in 0..geometry.pages() * (endurance + 1) {
    model.take_step(edit device, :acknowledge_all)
    model.take_step(edit device, :write_root(0, 0))
  }

  expect device.write_root(0, "ab") fails :worn_out
  for _ in 0..50 { model.take_step(edit device, random_step(edit rng)) }
}

test "a host that acknowledges can always replace a block on a full device" (
  shape: Shape,
  seed: u32,
) {
  var device = shape.device(), rng = random.new(seed)
  var names = List.filled_by(device.capacity, at => device.write(u64(at), "ab"))
  for _ in 0..100 {
    at = rng.below(names.size)
    expect device.free(names[at])
    while device.room() == 0 {
      expect device.clean() != :nothing_to_clean
      repair_all(edit device, edit names)
    }

    names[at] = device.write(u64(at), "ab")
  }
}
