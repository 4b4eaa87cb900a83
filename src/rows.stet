// A row has one number for each SIMD lane.
//
// Nearly all losses fit in 32 bits, where a vector holds twice as many. So the lanes work
// on *narrow* rows of u32s while they can, and on *wide* rows of Ints when they must.
import ./coverage { Dollars, Left }

pub const width = 16

pub type Lane = Int where 0 <= it < width
pub type Row = [u32; width]
pub type Bits = [u64; width]
pub type Amounts = [Dollars; width]

// What a layer has left of its cap, its yearly deductible and its sublimits, in each lane. Most
// have no yearly deductible, and spend no time on one.
pub data Balances { cap: Amounts, deductible: Amounts? = none, sublimits: List<Amounts> = [] }

pub spec fn Balances.in_lane(self, k: Int) -> Left {
  require 0 <= k < width

  Left {
    deductible: if @deductible is some(row) { row[k] } else { 0 },
    cap: @cap[k],
    sublimits: @sublimits.map(row => row[k]),
  }
}

// Narrow losses, and a lane's total of them in one block of events, are below this.
pub const narrow_limit = 1 << 31

// A narrow or wide number of dollars. Its arithmetic wraps, as a vector's does, so each use has to
// say why its result fits.
pub trait Amount: Ordered + Plain {
  at_most(dollars: Int) -> Self  // Returns the nearest amount that's no more than `dollars`.
  wrapped(dollars: Int) -> Self
  dollars(self) -> Int
  plus(self, other: Self) -> Self
  minus(self, other: Self) -> Self
}

pub u32 is Amount {
  fn at_most(dollars: Int) -> u32 { u32(min(dollars, u32.max_value())) }
  fn wrapped(dollars: Int) -> u32 { u32.wrap(dollars) }
  fn dollars(self) -> Int { self }
  fn plus(self, other: u32) -> u32 { self +% other }
  fn minus(self, other: u32) -> u32 { self -% other }
}

pub Int is Amount {
  fn at_most(dollars: Int) -> Int { dollars }
  fn wrapped(dollars: Int) -> Int { dollars }
  fn dollars(self) -> Int { self }
  fn plus(self, other: Int) -> Int { self +% other }
  fn minus(self, other: Int) -> Int { self -% other }
}

// The most that a T can hold.
pub spec fn largest<T: Amount>() -> Int { T.at_most(Int.max_value()).dollars() }

pub spec fn has_loss_above<T: Amount>(losses: [T; width], floor: T) -> Bool {
  any k in 0..width { losses[k] > floor }
}

pub inline fn any_lane(holds: fn(Lane) -> Bool) -> Bool {
  claim result == any k in 0..width { holds(k) }

  var lanes: u32 = 0
  for k in 0..width {
    lanes |= if holds(k) { u32(1) << k } else { 0 }
  }

  lanes != 0
}

// Returns how many lanes a mask has, given that they're the items of `row` for which a test holds.
pub inline fn lanes_in<T>(mask: u16, row: [T], holds: fn(T) -> Bool) -> Int {
  proved require row.size <= width
  proved require every k in 0..width { has_bit(mask, k) == (k < row.size and holds(row[k])) }
  claim result == row.count(holds)

  proof ones_are_counted(mask)
  prove every k in 0..width + 1 { bits_below(mask, k) == row[..min(k, row.size)].count(holds) }
  mask.count_ones()
}

spec fn bits_below(mask: u64, end: Int) -> Int {
  if end <= 0 { 0 } else { bits_below(mask, end - 1) + Int(has_bit(mask, end - 1)) }
}

proof fn ones_are_counted(mask: u16) { claim mask.count_ones() == bits_below(mask, width) }
