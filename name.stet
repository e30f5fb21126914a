// A block's name is the place where the device put it.

// The page alone wouldn't do, since it's erased and given to someone else. So a name also says
// which of the page's cycles of writing and erasing it belongs to, and no two writes share one.
pub type Name { pub readonly page: u32, pub readonly cycle: u32 }

Name is Equal

pub Name is Shown {
  fn text(self) -> Text { "{@page}@{@cycle}" }
}

pub fn Name.at(page: u32, cycle: u32) -> Name { Name { page, cycle } }

// Packs the name into 64 bits, for a host that stores its pointers inside blocks. Cycles start at
// 1, so no block is ever named 0, and a host can use that for "no block".
pub fn Name.bits(self) -> u64 {
  claim Name.from_bits(result) == self

  u64(@cycle) * (1 << 32) + u64(@page)
}

// Any number gives a name, though the device may have no block of that name.
pub fn Name.from_bits(bits: u64) -> Name {
  Name { page: u32(bits % (1 << 32)), cycle: u32(bits / (1 << 32)) }
}
