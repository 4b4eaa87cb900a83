// A tower's queue, which has the losses that its cover applies to, in the rows that can reach it.
part of lane_coverage

// A row of losses in a tower's queue. Only sublimits need their labels there, and carrying those
// would slow the other towers down. So there are two kinds of row, and each gets its own copy of
// the code that's generic in them.
pub trait Queued: Plain {
  type Loss: Amount
  const has_labels: Bool

  // This works in place, since building a new row copies it through the stack, which is slower.
  set(edit self, labels: Row, losses: [Self.Loss; width])

  amounts(self) -> [Self.Loss; width]
  label_row(self) -> Row
}

pub Priced<T> is Queued {
  Loss = T
  has_labels = true

  inline fn set(edit self, labels: Row, losses: [T; width]) {
    @labels = labels
    @losses = losses
  }

  inline fn amounts(self) -> [T; width] { @losses }
  inline fn label_row(self) -> Row { @labels }
}

data Unlabeled<T: Amount> { losses: [T; width] }

Unlabeled<T> is Queued {
  Loss = T
  has_labels = false
  inline fn set(edit self, _labels: Row, losses: [T; width]) { @losses = losses }
  inline fn amounts(self) -> [T; width] { @losses }
  inline fn label_row(self) -> Row { [0; width] }
}

// Returns the losses whose `bits` include a cover's, and 0 in the other lanes.
inline fn only<T: Amount>(cover: Size, bits: Row, losses: [T; width]) -> [T; width] {
  claim every k in 0..width {
    result[k].dollars() == if has_bit(bits[k], cover % 32) { losses[k].dollars() } else { 0 }
  }

  bit = u32(1) << (cover % 32)
  var kept = [T.at_most(0); width]
  for k in 0..width {
    kept[k] = if bits[k] & bit != 0 { losses[k] } else { T.at_most(0) }
  }

  kept
}

// Does the same for either kind of label.
inline fn covered<T: Amount>(
  layers: Arrangement,
  labels_are_bits: Bool,
  cover: Size,
  labels: Row,
  losses: [T; width],
) -> [T; width] {
  proved require labels_are_bits == layers.labels_are_bits()
  claim every k in 0..width {
    result[k].dollars()
      == if applies(layers.words_of(labels[k]), cover) { losses[k].dollars() } else { 0 }
  }

  var bits = copy labels
  if not labels_are_bits {
    by_cause = layers.cause_words[cover / 32][..]
    for k in 0..width { bits[k] = by_cause[labels[k]] }
  }

  only(cover, bits, losses)
}

// Fills the front of `queue` with the covered losses of the rows that have one above `floor`, and
// returns how many rows there are.
inline fn sift<T: Amount, R: Queued of T>(
  layers: Arrangement,
  labels_are_bits: Bool,
  cover: Size,
  rows: [Priced<T>],
  floor: T,
  edit queue: [R],
) -> Size {
  require queue.size == rows.size
  spec claims = masked(row_claims(layers, rows), cover, R.has_labels)
  proved require labels_are_bits == layers.labels_are_bits()
  proved require all_fit(row_claims(layers, rows), largest<T>())
  claim result <= queue.size, are_covered(layers, queue[..result], cover)
  claim is_thinned(row_claims(layers, queue[..result]), claims, floor)

  var count: Size = 0
  spec var all: [R] = []
  for i in 0..queue.size {
    invariant count <= i, all.size == i, are_covered(layers, all, cover)
    invariant queue[..count] == all.filter(row => has_loss_above(row.amounts(), floor))
    invariant every j in 0..i {
      every k in 0..width {
        row_claim(layers, all[j], k) == row_claim(layers, rows[j], k).masked(cover, R.has_labels)
      }
    }

    losses = covered(layers, labels_are_bits, cover, rows[i].labels, rows[i].losses)
    queue[count].set(rows[i].labels, losses)
    spec all = all + [queue[count]]
    count += Int(any_lane(k => losses[k] > floor))
  }

  prove every k in 0..width { row_claims(layers, all)[k] == claims[k] }
  prove row_claims(layers, all) == claims
  proof wear.masked_claims_fit(row_claims(layers, rows), cover, R.has_labels, largest<T>())
  proof thinning_rows(layers, all, floor)
  count
}
