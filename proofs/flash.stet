// Why each header stays true to the pages of its erase block.

part of flash

spec fn spares_of(geometry: Geometry, spares: [Spare], erase_block: Int) -> [Spare] {
  start = erase_block * geometry.pages_per_erase_block
  end = start + geometry.pages_per_erase_block
  if 0 <= start and end <= spares.size { spares[start..end] } else { [] }
}

// It counts the live pages, and those past the written ones haven't been touched since the erase.
spec fn Header.describes(self, spares: [Spare]) -> Bool {
  @live == spares.count(spare => spare.use is not :unused) and every at, spare in spares {
    if at < @written {
      spare.cycle == @erases + 1
    } else {
      spare.cycle == @erases and spare.use is :unused
    }
  }
}

pub proof fn erase_blocks_are_apart(geometry: Geometry, erase_block: Int) {
  require 0 <= erase_block < geometry.erase_blocks

  spec size = geometry.pages_per_erase_block

  claim 0 <= erase_block * size and erase_block * size + size <= geometry.pages()
  claim every page in erase_block * size..erase_block * size + size { page / size == erase_block }
}

proof fn one_page_changes(
  geometry: Geometry,
  spares: [Spare],
  erase_block: Int,
  page: Int,
  spare: Spare,
) {
  require spares.size == geometry.pages(), 0 <= erase_block < geometry.erase_blocks
  require 0 <= page - erase_block * geometry.pages_per_erase_block < geometry.pages_per_erase_block
  require 0 <= page < spares.size

  spec at = page - erase_block * geometry.pages_per_erase_block
  spec changed = spares.with_item_at(page, spare)

  claim spares_of(geometry, spares, erase_block).get(at) == spares[page]
  claim spares_of(geometry, changed, erase_block)
    == spares_of(geometry, spares, erase_block).with_item_at(at, spare)
  claim every other in 0..geometry.erase_blocks {
    other == erase_block
      or spares_of(geometry, changed, other) == spares_of(geometry, spares, other)
  }
}

pub proof fn a_live_page_is_counted(flash: Flash, page: Int) {
  require flash.is_in_use(page)
  claim flash.headers.get(flash.erase_block_of(page)) is some(header) and header.live > 0
}

pub proof fn an_empty_erase_block_counts_none(flash: Flash, erase_block: Int) {
  require 0 <= erase_block < flash.headers.size
  require flash.is_unused_before(
    erase_block,
    (erase_block + 1) * flash.geometry.pages_per_erase_block,
  )
  claim flash.headers[erase_block].live == 0
}
