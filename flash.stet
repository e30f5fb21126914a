// The simulated flash chip. Everything in a Flash stands for something that's stored on the chip,
// so none of it counts as the device's memory.
//
// It keeps the rules of NAND flash: an erase block's pages are written in order, and none can be
// written again until they've all been erased. A call that breaks a rule panics.

part proofs/flash

import ./name { Name }

pub type Count = Int where 1 <= it < 1 << 32

// One more erase than this would use up the 32 bits that a name has for its cycle.
const max_endurance = (1 << 32) - 2

// How many times each erase block can be erased.
pub type Endurance = Int where 0 <= it <= max_endurance

// The shape of a flash chip. A name has 32 bits for its page, which limits the number of pages.
pub data Geometry {
  erase_blocks: Count,
  pages_per_erase_block: Count = 256,
  page_size: Count = 4096,
  endurance: Endurance = max_endurance,
} where erase_blocks * pages_per_erase_block < 1 << 32

pub fn Geometry.pages(self) -> Size { @erase_blocks * @pages_per_erase_block }

// What a page is being used for. It's unused if it's erased, or if its contents were discarded. No
// name leads to a root's page.
pub type Use = unused | named | root

// The spare bytes beside a page's data. The tag is the writer's, and the cycle counts the times
// that the page has been written, which a real chip would take from its erase block's header.
pub data Spare { tag: u64 = 0, cycle: u32 = 0, use: Use = :unused }

// The header of an erase block. `live` is the number of its pages that are in use, which on a real
// chip would be a row of bits that are cleared one by one. While it's erased, `next_erased` links
// it to another that is, so that the device only has to remember the ends of the chain.
pub data Header { erases: u32 = 0, written: u32 = 0, live: u32 = 0, next_erased: u32? }

pub type Flash {
  pub readonly geometry: Geometry,
  pub readonly headers: List<Header>,
  pub readonly spares: List<Spare>,
  contents: List<u8>,
}
  claim @spares.size == @geometry.pages() and @contents.size == @spares.size * @geometry.page_size
  claim @headers.size == @geometry.erase_blocks
  claim every header in @headers {
    header.live <= header.written <= @geometry.pages_per_erase_block
      and header.erases <= @geometry.endurance
  }
  claim every spare in @spares { spare.use is :unused or spare.cycle > 0 }
  claim every erase_block, header in @headers {
    header.describes(spares_of(@geometry, @spares, erase_block))
  }

// Every erase block starts out erased, and linked to the one after it.
pub fn Flash.new(geometry: Geometry) -> Flash {
  claim result.geometry == geometry
  claim every spare in result.spares { spare == Spare {} }
  claim result.is_new()

  Flash {
    geometry,
    headers: List.filled_by(geometry.erase_blocks, at => Header {
      next_erased: if at + 1 < geometry.erase_blocks { u32(at + 1) } else { none },
    }),
    spares: List.filled(geometry.pages(), Spare {}),
    contents: List.filled(geometry.pages() * geometry.page_size, u8(0)),
  }
}

// Whether the block that was given this name is still in that place.
pub fn Flash.holds(self, name: Name) -> Bool {
  @spares.get(name.page) is some(spare) and spare.cycle == name.cycle and spare.use is :named
}

pub fn Flash.read(self, page: u32) -> [u8] {
  claim result == @bytes_at(page)

  start = Int(page) * @geometry.page_size
  @contents[start..start + @geometry.page_size]
}

pub fn Flash.is_full(self, erase_block: u32) -> Bool {
  @headers[erase_block].written == @geometry.pages_per_erase_block
}

pub fn Flash.is_worn_out(self, erase_block: u32) -> Bool {
  @headers[erase_block].erases >= @geometry.endurance
}

pub fn Flash.first_page(self, erase_block: u32) -> u32 {
  erase_block * u32(@geometry.pages_per_erase_block)
}

// Writes the next page of an erase block.
pub fn Flash.write(edit self, erase_block: u32, use: Use, tag: u64, bytes: [u8]) -> Name {
  require bytes.size == @geometry.page_size
  require not @is_full(erase_block), use is not :unused
  claim @has_written(old self, result, use, tag) and @bytes_at(result.page) == bytes
  claim @is_same_except(old self, result.page, result.page)
  claim @erase_block_of(result.page) == erase_block
  claim @headers == with_page_written(old @headers, erase_block)
  claim @named_pages() == (old self).named_pages() + Int(use is :named)
  claim @live_pages() == (old self).live_pages() + 1
  claim never panics

  name = @take_next_page(erase_block, use, tag)
  start = Int(name.page) * @geometry.page_size
  @contents[start..start + bytes.size].copy_from(bytes)
  name
}

// Copies a page to the next page of an erase block, and discards the original.
pub fn Flash.move(edit self, page: u32, erase_block: u32) -> Name {
  require @spares[page].use is not :unused, not @is_full(erase_block)

  spec original = old @spares[page]

  claim @has_written(old self, result, original.use, original.tag) and result.page != page
  claim @bytes_at(result.page) == (old self).bytes_at(page)
  claim @spares[page] == Spare { ..original, use: :unused }
  claim @is_same_except(old self, page, result.page)
  claim @erase_block_of(result.page) == erase_block
  claim @headers
    == with_page_discarded(with_page_written(old @headers, erase_block), @erase_block_of(page))
  claim @named_pages() == (old self).named_pages() and @live_pages() == (old self).live_pages()
  claim never panics

  name = @take_next_page(erase_block, @spares[page].use, @spares[page].tag)
  size = @geometry.page_size
  @contents.copy_items(Int(page) * size, Int(name.page) * size, size)
  @discard(page)
  name
}

fn Flash.take_next_page(edit self, erase_block: u32, use: Use, tag: u64) -> Name {
  require not @is_full(erase_block), use is not :unused
  claim @has_written(old self, result, use, tag) and @erase_block_of(result.page) == erase_block
  claim @spares == (old @spares).with_item_at(result.page, @spares[result.page])
  claim @headers == with_page_written(old @headers, erase_block)
  claim never panics

  proof erase_blocks_are_apart(@geometry, erase_block)  // So the page below is in this erase block.
  page = @first_page(erase_block) + @headers[erase_block].written

  // The header says that this page hasn't been touched since the erase.
  prove @spares[page] == spares_of(@geometry, @spares, erase_block)[@headers[erase_block].written]
  if @spares[page].use is not :unused { panic("an erased page isn't in use") }
  @headers[erase_block].written += 1
  @headers[erase_block].live += 1
  cycle = @spares[page].cycle + 1
  @spares[page] = Spare { tag, cycle, use }

  // Every other header still describes its pages.
  proof one_page_changes(@geometry, old @spares, erase_block, page, @spares[page])
  Name.at(page, cycle)
}

// Marks a page as unused. It can't be written again until its erase block has been erased.
pub fn Flash.discard(edit self, page: u32) {
  require @spares[page].use is not :unused
  claim @spares[page] == Spare { ..old @spares[page], use: :unused }
  claim @is_same_except(old self, page, page)
  claim @headers == with_page_discarded(old @headers, @erase_block_of(page))
  claim @named_pages() == (old self).named_pages() - Int(old @spares[page].use is :named)
  claim @live_pages() == (old self).live_pages() - 1
  claim never panics

  spec erase_block = @erase_block_of(page)
  proof a_live_page_is_counted(self, page)  // So `live` can't go below 0.
  @spares[page].use = :unused

  // Every other header still describes its pages.
  proof one_page_changes(@geometry, old @spares, erase_block, page, @spares[page])
  @headers[page / u32(@geometry.pages_per_erase_block)].live -= 1
}

// Writes the rest of an erase block with pages that are never in use, so that it can be erased.
pub fn Flash.pad(edit self, erase_block: u32) {
  proved require erase_block < @headers.size
  claim @has_padded(old self, erase_block) and @is_full(erase_block)
  claim @named_pages() == (old self).named_pages() and @live_pages() == (old self).live_pages()
  claim never panics
  claim terminates

  while not @is_full(erase_block) {
    // Each page is discarded as soon as it's written, so no name ever leads to it.
    invariant @has_padded(old self, erase_block) and @named_pages() == (old self).named_pages()
    decreases @geometry.pages_per_erase_block - @headers[erase_block].written

    @discard(@take_next_page(erase_block, :named, 0).page)
  }
}

// The old bytes are left in place to save time, since no name leads to an unused page.
pub fn Flash.erase(edit self, erase_block: u32, next_erased: u32?) {
  require @is_full(erase_block), @headers[erase_block].live == 0, not @is_worn_out(erase_block)
  claim @total_erases() == (old self).total_erases() + 1
  claim never panics

  @headers[erase_block] = Header { erases: @headers[erase_block].erases + 1, next_erased }
}

// Links an erased erase block to the one that's to be written after it.
pub fn Flash.link(edit self, erase_block: u32, next_erased: u32) {
  require @headers[erase_block].written == 0
  claim never panics

  @headers[erase_block].next_erased = next_erased
}

// The claims above are written in terms of these definitions, which are never compiled.

pub spec fn Flash.bytes_at(self, page: Int) -> [u8] {
  claim if 0 <= page < @spares.size { result.size == @geometry.page_size }

  start = page * @geometry.page_size
  if 0 <= start and start + @geometry.page_size <= @contents.size {
    @contents[start..start + @geometry.page_size]
  } else {
    []
  }
}

// Whether the name's page has reached the name's cycle, so that no later write can be given it.
pub spec fn Flash.has_given(self, name: Name) -> Bool {
  name.page < @spares.size and name.cycle <= @spares[name.page].cycle
}

// Whether a page that was unused has gone on to its next cycle, under this name.
pub spec fn Flash.has_written(self, before: Flash, name: Name, use: Use, tag: u64) -> Bool {
  name.page < before.spares.size
    and name.page < @spares.size
    and before.spares[name.page].use is :unused
    and name.cycle == before.spares[name.page].cycle + 1
    and @spares[name.page] == Spare { tag, cycle: name.cycle, use }
}

pub spec fn Flash.is_same_except(self, before: Flash, first: Int, second: Int) -> Bool {
  @geometry == before.geometry
    and @spares.size == before.spares.size
    and every page in 0..@spares.size {
      page == first
        or page == second
        or (@spares[page] == before.spares[page] and @bytes_at(page) == before.bytes_at(page))
    }
}

// Whether the only change is that some of this erase block's unused pages have been written.
pub spec fn Flash.has_padded(self, before: Flash, erase_block: Int) -> Bool {
  @geometry == before.geometry
    and @spares.size == before.spares.size
    and @contents == before.contents
    and before.headers.get(erase_block) is some(header)
    and @headers.get(erase_block) is some(padded)
    and @headers
      == before.headers.with_item_at(erase_block, Header { ..header, written: padded.written })
    and every page, spare in before.spares {
      @spares[page] == spare
        or (spare.use is :unused
          and @spares[page].use is :unused
          and @spares[page].cycle > spare.cycle)
    }
}

pub spec fn Flash.is_new(self) -> Bool {
  every at, header in @headers {
    header == Header { next_erased: if at + 1 < @headers.size { u32(at + 1) } else { none } }
  }
}

pub spec fn Flash.is_in_use(self, page: Int) -> Bool {
  0 <= page < @spares.size and @spares[page].use is not :unused
}

// Whether none of an erase block's pages before this one is in use.
pub spec fn Flash.is_unused_before(self, erase_block: Int, end: Int) -> Bool {
  every page in erase_block * @geometry.pages_per_erase_block..end { not @is_in_use(page) }
}

pub spec fn Flash.erase_block_of(self, page: Int) -> Int { page / @geometry.pages_per_erase_block }

pub spec fn Flash.spares_in(self, erase_block: Int) -> [Spare] {
  spares_of(@geometry, @spares, erase_block)
}

// Whether an erase block is full, has a page that's no longer in use, and can be erased again.
pub spec fn Flash.can_recover(self, erase_block: Int) -> Bool {
  @headers.get(erase_block) is some(header)
    and header.live < header.written
    and header.written == @geometry.pages_per_erase_block
    and header.erases < @geometry.endurance
}

// Whether this erase block, if any, has one more erase than before, and every other has as many.
pub spec fn Flash.has_erased(self, before: Flash, erase_block: Int?) -> Bool {
  @headers.size == before.headers.size and every at, header in @headers {
    header.erases == before.headers[at].erases + Int(at == erase_block)
  }
}

// Whether no two erase blocks' erases differ by more than this.
pub spec fn Flash.is_level(self, gap: Int) -> Bool {
  every worn in @headers {
    every fresh in @headers { worn.erases - fresh.erases <= gap }
  }
}

// The pages that can never be used again, since they were discarded in a worn-out erase block.
pub spec fn Flash.lost_pages(self) -> Int {
  @headers.sum(header => if header.erases == @geometry.endurance {
    header.written - header.live
  } else {
    0
  })
}

pub spec fn Flash.live_pages(self) -> Int { @headers.sum(header => header.live) }

pub spec fn Flash.total_erases(self) -> Int { @headers.sum(header => header.erases) }

pub spec fn erased_pages(headers: [Header], size: Int) -> Int {
  headers.sum(header => size - header.written)
}

// The number of pages that hold a block.
pub spec fn Flash.named_pages(self) -> Int { @spares.count(spare => spare.use is :named) }

// The counts here and below never wrap, as the claims on Flash show. Wrapping just gives these a
// value for every input.
pub spec fn with_page_written(headers: [Header], erase_block: Int) -> [Header] {
  header = headers.get(erase_block) else return headers
  headers.with_item_at(erase_block, Header {
    ..header,
    written: header.written +% 1,
    live: header.live +% 1,
  })
}

pub spec fn with_page_discarded(headers: [Header], erase_block: Int) -> [Header] {
  header = headers.get(erase_block) else return headers
  headers.with_item_at(erase_block, Header { ..header, live: header.live -% 1 })
}
