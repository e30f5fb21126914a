// Keeps track of the erased pages, in a few words of memory, and writes the next one.

import ./flash { Flash, Header, Use, erased_pages, with_page_written }
import ./name { Name }

// Which erase block is written next: the one that was erased last, or the one that was erased
// first.
pub type Order = newest_first | oldest_first

// Where the next page will be written. Pages go into the open erase block until it's full, and then
// into the one that was set aside, or else the first of the erased ones. `room` counts the erased
// pages in all of them.
pub type Frontier {
  pub readonly order: Order,
  open: u32?,
  pub readonly aside: u32? = none,
  first_erased: u32?,
  last_erased: u32,  // This means nothing while none is erased.
  pub readonly room: Size,

  // The erased erase blocks, in the order that their headers link them.
  erased: ProofOnly<List<u32>>,
}

// The flash has to be new.
pub fn Frontier.new(flash: Flash, order: Order) -> Frontier {
  claim if flash.is_new() { result.tracks(flash) }
  claim result.room == flash.geometry.pages() and result.order == order

  Frontier {
    order,
    open: none,
    first_erased: 0,
    last_erased: u32(flash.geometry.erase_blocks - 1),
    room: flash.geometry.pages(),
    erased: proof_only(range_list(0, flash.geometry.erase_blocks).map(at => u32.wrap(at))),
  }
}

// The erase blocks that could take the next page, which always differ. The first one will, unless
// they're swapped. Every erase block that's partly written is among them.
pub fn Frontier.candidates(self) -> [u32?; 2] {
  match (@open, @aside) {
    (none, none) => [@first_erased, none]
    (some(_), none) => [@open, @first_erased]
    (none, some(_)) => [@first_erased, @aside]
    (some(_), some(_)) => [@open, @aside]
  }
}

// Sets the first candidate aside if it's partly written, until the second is full or this is called
// again.
pub fn Frontier.swap_candidates(edit self) { swap(edit @open, edit @aside) }

// The freed pages that can't be recovered yet, because their erase blocks aren't full.
pub fn Frontier.tied_up_pages(self, flash: Flash) -> Int {
  proved require @tracks(flash)
  claim never panics

  freed_pages(flash, @open) + freed_pages(flash, @aside)
}

fn freed_pages(flash: Flash, erase_block: u32?) -> Int {
  header = flash.headers[erase_block else return 0]
  Int(header.written) - header.live
}

// Writes the next page.
pub fn Frontier.write(edit self, edit flash: Flash, use: Use, tag: u64, bytes: [u8]) -> Name {
  require bytes.size == flash.geometry.page_size
  proved require @tracks(flash) and @room > 0
  proved require use is not :unused
  claim flash.has_written(old flash, result, use, tag) and flash.bytes_at(result.page) == bytes
  claim flash.is_same_except(old flash, result.page, result.page)
  claim @tracks(flash)
  claim @keeps_wear_order(flash, old self, old flash)
  claim never panics

  flash.write(@advance(flash), use, tag, bytes)
}

// Moves a page to the next one.
pub fn Frontier.move(edit self, edit flash: Flash, page: u32) -> Name {
  proved require @tracks(flash) and @room > 0 and flash.is_in_use(page)
  claim @tracks(flash)
  claim @keeps_wear_order(flash, old self, old flash)
  claim never panics

  flash.move(page, @advance(flash))
}

// Pads the less worn of two partly written erase blocks, and returns it. Neither a wear gap nor the
// endurance can forbid that one's erase.
pub fn Frontier.pad(edit self, edit flash: Flash) -> u32 {
  proved require @tracks(flash) and @tied_up_pages(flash) >= flash.geometry.pages_per_erase_block
  claim @tracks(flash)
  claim @keeps_wear_order(flash, old self, old flash)
  claim never panics
  claim terminates

  (some(open), some(aside)) = (@open, @aside.take()) else panic("one can't tie up so many pages")
  (padded, kept) = if flash.headers[open].erases < flash.headers[aside].erases {
    (open, aside)
  } else {
    (aside, open)
  }

  @open = kept
  @room -= flash.geometry.pages_per_erase_block - flash.headers[padded].written
  flash.pad(padded)
  padded
}

// Erases an erase block, and makes it the first or the last of the erased ones.
pub fn Frontier.erase(edit self, edit flash: Flash, erase_block: u32) {
  proved require @tracks(flash) and flash.can_recover(erase_block)
  proved require flash.headers[erase_block].live == 0
  claim @tracks(flash)
  claim every gap: Int {
    if @order is :oldest_first
        and (old flash).is_level(gap)
        and (old self).is_in_wear_order(old flash, gap) {
      @is_in_wear_order(flash, gap)
    }
  }

  claim never panics

  spec size = flash.geometry.pages_per_erase_block

  // The room is never more than the whole flash, so adding to it can't overflow.
  prove @room < 1 << 32 by {
    sum_bounds(flash.headers, header => size - header.written, 0, size)
  }

  if @order is :oldest_first and @first_erased is not none {
    flash.erase(erase_block, none)
    flash.link(@last_erased, erase_block)
    @last_erased = erase_block
    @erased = proof_only(@erased + [erase_block])
  } else {
    flash.erase(erase_block, @first_erased)
    if @first_erased is none { @last_erased = erase_block }
    @first_erased = erase_block
    @erased = proof_only([erase_block] + @erased)
  }

  @room += flash.geometry.pages_per_erase_block
}

// Returns the erase block for the next page, which the caller has to write.
fn Frontier.advance(edit self, flash: Flash) -> u32 {
  proved require @tracks(flash) and @room > 0

  spec size = flash.geometry.pages_per_erase_block

  claim result < flash.headers.size and flash.headers[result].written < size
  claim @matches(with_page_written(flash.headers, result), size)
  claim every gap: Int {
    if gap > 0 and (old self).has_wear_order(flash.headers, size, gap) {
      @has_wear_order(with_page_written(flash.headers, result), size, gap)
    }
  }

  claim never panics

  erase_block = @open else {
    first = @first_erased else panic("a page is only written when there's room for it")
    @first_erased = flash.headers[first].next_erased
    @erased = proof_only(@erased[min(1, @erased.size)..])
    first
  }

  is_last_page = flash.headers[erase_block].written + 1 == flash.geometry.pages_per_erase_block
  @open = if is_last_page { @aside.take() } else { erase_block }
  @room -= 1
  erase_block
}

// The claims above are written in terms of these definitions, which are never compiled.

// The frontier counts every erased page of this flash, and can reach them all.
pub spec fn Frontier.tracks(self, flash: Flash) -> Bool {
  @matches(flash.headers, flash.geometry.pages_per_erase_block)
}

spec fn Frontier.matches(self, headers: [Header], size: Int) -> Bool {
  opaque

  @room == erased_pages(headers, size)
    and (if @open is some(open) { open < headers.size and 0 < headers[open].written < size })
    and (if @aside is some(aside) {
      aside < headers.size
        and 0 < headers[aside].written < size
        and (@open else @first_erased) is some(next)
        and next != aside
    })
    and @first_erased == @erased.first()
    and (if @erased.last() is some(last) { @last_erased == last })
    and @erased.all_distinct(erase_block => erase_block)
    and (every at, erase_block in @erased {
      erase_block < headers.size
        and headers[erase_block].written == 0
        and headers[erase_block].next_erased == @erased.get(at + 1)
    })
    and every at, header in headers {
      header.written == size
        or (@open is some(open) and open == at)
        or (@aside is some(aside) and aside == at)
        or any erase_block in @erased { erase_block == at }
    }
}

// No erase block is written, or is due to be, before one that has `gap` fewer erases is full.
// That's what lets the cleaner erase the least worn whenever it needs to. One is only set aside for
// another that differs from it in wear, which is what `pad` relies on.
pub spec fn Frontier.is_in_wear_order(self, flash: Flash, gap: Int) -> Bool {
  @has_wear_order(flash.headers, flash.geometry.pages_per_erase_block, gap)
}

// The same, for headers that the flash is about to have.
spec fn Frontier.has_wear_order(self, headers: [Header], size: Int, gap: Int) -> Bool {
  opaque

  (every begun in headers {
    every unfilled in headers {
      if begun.written > 0 and unfilled.written < size { begun.erases - unfilled.erases < gap }
    }
  })
    and (if @aside is some(aside)
        and (@open else @first_erased) is some(next)
        and aside < headers.size
        and next < headers.size {
          headers[next].erases != headers[aside].erases
            and headers[next].erases - headers[aside].erases < gap
        })
    and every later in 0..@erased.size {
      every earlier in 0..later {
        if @erased[earlier] < headers.size and @erased[later] < headers.size {
          headers[@erased[earlier]].erases - headers[@erased[later]].erases < gap
        }
      }
    }
}

pub spec fn Frontier.keeps_wear_order(
  self,
  flash: Flash,
  before: Frontier,
  flash_before: Flash,
) -> Bool {
  every gap: Int {
    if gap > 0 and before.is_in_wear_order(flash_before, gap) { @is_in_wear_order(flash, gap) }
  }
}

// The pages that are neither erased nor live include those discarded in any one erase block.
pub proof fn discarded_pages_add_up(frontier: Frontier, flash: Flash) {
  require frontier.tracks(flash)

  spec discarded = flash.spares.size - frontier.room - flash.live_pages()

  claim discarded >= 0
  claim every header in flash.headers { header.written - header.live <= discarded }

  size = flash.geometry.pages_per_erase_block

  // `discarded` is the sum of what each erase block has discarded, and none of those is negative.
  prove flash.headers.sum(header => header.written - header.live)
    == flash.headers.sum(_ => size) - frontier.room - flash.live_pages()
}

// If no page can be recovered, the only ones that are wasted are those that are tied up.
pub proof fn every_page_is_accounted_for(frontier: Frontier, flash: Flash) {
  require frontier.tracks(flash)
  require every erase_block in 0..flash.headers.size { not flash.can_recover(erase_block) }
  claim flash.geometry.pages() - frontier.room - flash.live_pages() - flash.lost_pages()
    <= frontier.tied_up_pages(flash)

  headers = flash.headers
  endurance = flash.geometry.endurance

  // Nothing is wasted outside the open erase block, and the one that was set aside.
  prove headers.sum(header => wasted(header, endurance)) <= frontier.tied_up_pages(flash)

  what_is_wasted(flash)
}

// The wasted pages are those that aren't erased, live or lost.
proof fn what_is_wasted(flash: Flash) {
  spec size = flash.geometry.pages_per_erase_block

  claim flash.headers.sum(header => wasted(header, flash.geometry.endurance))
    == flash.geometry.pages()
      - erased_pages(flash.headers, size)
      - flash.live_pages()
      - flash.lost_pages()

  sum_bounds(flash.headers, _ => size, size, size)
}

spec fn wasted(header: Header, endurance: Int) -> Int {
  if header.erases == endurance { 0 } else { header.written - header.live }
}
