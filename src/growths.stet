// How much a path grew, in the one shape that `compare` and `hitches` both rank and print.

pub type Tenths = i128  // of a tick

// `compare` takes a path's mean over the slow frames, and `hitches` its ticks in one of them.
pub type SlowTicks = mean(Tenths) | in_frame(i128)

// A path's own ticks in slow frames, against its mean in the ordinary ones.
pub data Growth { path: Text, slow: SlowTicks, ordinary: Tenths }

pub fn Growth.amount(self) -> Tenths {
  claim result == @exact_amount()

  match @slow {
    :mean(tenths) => tenths - @ordinary
    :in_frame(ticks) => ticks * 10 - @ordinary
  }
}

pub spec fn Growth.exact_amount(self) -> Int {
  match @slow {
    :mean(tenths) => tenths - @ordinary
    :in_frame(ticks) => ticks * 10 - @ordinary
  }
}

// The key by which growths are ordered. It borrows the path's text, since `hitches` weighs every
// path in every slow frame, and makes a Growth only for those that it shows.
pub data Rank { amount: Tenths, path: Str }

pub fn Growth.rank(self) -> Rank { Rank { amount: @amount(), path: @path } }

// The largest growth comes first, and equal ones go by path.
pub fn Rank.is_above(self, other: Rank) -> Bool {
  @amount > other.amount or (@amount == other.amount and @path < other.path)
}
