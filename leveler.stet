// Keeps the erase counts of any two erase blocks within a gap, in a few words of memory.
//
// An erase block that's the whole gap ahead of the least worn one can't be erased. When the cleaner
// wants it, the least worn are cleaned first, whether or not they have a freed page.
//
// That alone would buy little lifetime, since cold data would go from one little worn erase block
// to another, and have to move again in the next lap. So the least worn is also cleaned whenever
// its data would land in one that's the whole gap ahead. There it can rest until the others catch
// up. device/placement.stet sends it there.

import ./flash { Endurance, Flash }
import ./frontier { Frontier }

// The most by which the erase counts of two erase blocks may differ.
pub type WearGap = Int where it >= 1

// `least_worn` is the first of the erase blocks with the fewest erases. It crosses the flash once
// each time that number goes up, so following it reads about one header for each erase.
pub type Leveler {
  pub readonly gap: WearGap,
  pub readonly least_worn: u32 = 0,
  most_erases: ProofOnly<u32> = proof_only(0),
}

// The flash has to be new.
pub fn Leveler.new(gap: WearGap) -> Leveler { Leveler { gap } }

// The most erases that an erase block may have for now.
pub fn Leveler.erase_limit(self, flash: Flash) -> Endurance {
  fewest = @fewest_erases(flash)
  fewest + min(@gap, flash.geometry.endurance - fewest)
}

// Whether to clean the least worn erase block before the one that was chosen.
pub fn Leveler.is_due(self, flash: Flash, frontier: Frontier, chosen: u32) -> Bool {
  could_rest = frontier.candidates().any(entry => entry is some(at) and @is_ahead(flash, at))
  @is_ahead(flash, chosen) or (could_rest and flash.is_full(@least_worn))
}

pub fn Leveler.is_among_least_worn(self, flash: Flash, erase_block: u32) -> Bool {
  flash.headers[erase_block].erases == @fewest_erases(flash)
}

// Whether an erase block is the whole gap ahead of the least worn one.
pub fn Leveler.is_ahead(self, flash: Flash, erase_block: u32) -> Bool {
  Int(flash.headers[erase_block].erases) - @fewest_erases(flash) >= @gap
}

// This has to be called after each erase.
pub fn Leveler.note_erase(edit self, flash: Flash, erase_block: u32, before: ProofOnly<Flash>) {
  proved require @tracks(before) and @allows(before, erase_block)
  proved require flash.has_erased(before, erase_block)
  claim @tracks(flash) and @gap == old @gap
  claim if erase_block == old @least_worn and (old self).erases_left(before) > 0 {
    @erases_left(flash) < (old self).erases_left(before)
  }

  claim never panics
  claim terminates

  erases = flash.headers[erase_block].erases
  @most_erases = proof_only(max(@most_erases, erases))
  if erase_block != @least_worn { return }
  if flash.headers[erase_block..].find_where(header => header.erases < erases) is some(distance) {
    @least_worn += u32(distance)
  } else {
    first = flash.headers.find_where(header => header.erases == erases)
    @least_worn = u32(first else panic("the one that was erased has that many"))
  }
}

fn Leveler.fewest_erases(self, flash: Flash) -> Int { flash.headers[@least_worn].erases }

// The claims about a leveler are written in terms of these definitions, which are never compiled.

pub spec fn Leveler.tracks(self, flash: Flash) -> Bool {
  flash.headers.get(@least_worn) is some(least)
    and @most_erases - least.erases <= @gap
    and every at, header in flash.headers {
      least.erases + Int(at < @least_worn) <= header.erases <= @most_erases
    }
}

// Whether the gap would still be kept after this erase block was erased.
pub spec fn Leveler.allows(self, flash: Flash, erase_block: Int) -> Bool {
  flash.headers.get(@least_worn) is some(least)
    and flash.headers.get(erase_block) is some(header)
    and header.erases - least.erases < @gap
}

// The most leveling erases that can come before the next erase of another kind. They stop once
// `least_worn` has crossed the flash, since no erase block is the whole gap ahead then.
pub spec fn Leveler.erases_left(self, flash: Flash) -> Int {
  least = flash.headers.get(@least_worn) else return 0
  if @most_erases - least.erases < @gap { 0 } else { flash.headers.size - @least_worn }
}
