// Compares a strip of two shapes as runs, which is quickest if one of them has few.

part of body

// Compares every run of one shape with every run of the other on the same row. No branch depends on
// how the runs lie.
inline fn overlap_of_runs(a: Shape, b: Shape, met: Meeting, row: u8) -> Overlap {
  proved require a.is_valid(), b.is_valid(), met.is_of(a, b), row < met.height
  claim every k in 0..strip_height { result.lane(k).is_whole(a, b, met, row + k) }

  var a_reader = a.reader(met.a_top + row, met.a_left, a.width - met.a_left - met.width)
  b_start = b.reader(met.b_top + row, met.b_left, b.width - met.b_left - met.width)

  // Rows below the meeting get no width, so whatever was read for them is too wide.
  var widths = [u16(0); strip_height]
  for k in 0..strip_height {
    widths[k] = if u16(k) < u16(met.height - row) { u16(met.width) } else { 0 }
  }

  var counts = [u16(0); strip_height], margins = [no_run; 2 * strip_height], a_slots = a.slots
  prove every k in 0..strip_height {
    Overlap { counts, margins }.lane(k).has_compared(a, b, met, row + k, 0, 0)
  }

  loop {
    spec i = a.slots - a_slots

    spec a_before = a_reader
    a_strip = a_reader.next()
    proof reads_slot(
      a,
      a_before,
      a_strip,
      a_reader,
      i,
      met.a_top + row,
      met.a_left,
      a.width - met.a_left - met.width,
    )
    var b_reader = copy b_start, b_slots = b.slots
    loop {
      spec j = b.slots - b_slots

      invariant every k in 0..strip_height {
        Overlap { counts, margins }.lane(k).has_compared(a, b, met, row + k, i, j)
      }

      spec (b_before, before) = (b_reader, Overlap { counts, margins })
      b_strip = b_reader.next()
      proof reads_slot(
        b,
        b_before,
        b_strip,
        b_reader,
        j,
        met.b_top + row,
        met.b_left,
        b.width - met.b_left - met.width,
      )
      add_shared(edit counts, edit margins, a_strip, b_strip, widths)
      prove every k in 0..strip_height {
        Overlap { counts, margins }.lane(k).has_compared(a, b, met, row + k, i, j + 1)
      } by {
        one_more_is_compared(
          before.lane(k),
          a,
          b,
          met,
          row + k,
          i,
          j,
          run_in(a_strip, k),
          run_in(b_strip, k),
          widths[k],
        )
      }

      if b_slots <= 1 { break }
      b_slots -= 1
    }

    prove every k in 0..strip_height {
      Overlap { counts, margins }.lane(k).has_compared(a, b, met, row + k, i + 1, 0)
    } by {
      slot_is_compared(Overlap { counts, margins }.lane(k), a, b, met, row + k, i)
    }

    if a_slots <= 1 { return Overlap { counts, margins } }
    a_slots -= 1
  }
}

// Adds what two runs share to the count and the margins of each row.
inline fn add_shared(
  edit counts: [u16; strip_height],
  edit margins: Strip,
  a: Strip,
  b: Strip,
  widths: [u16; strip_height],
) {
  spec before = Overlap { counts: old counts, margins: old margins }

  claim every k in 0..strip_height {
    Overlap { counts, margins }.lane(k)
      == before.lane(k).with_shared(run_in(a, k), run_in(b, k), widths[k])
  }

  var shared = b
  for k in 0..2 * strip_height { shared[k] = max(shared[k], a[k]) }

  var pairs = [u16(0); strip_height]
  for k in 0..strip_height {
    pairs[k] = u16(shared[2 * k]) | (u16(shared[2 * k + 1]) << 8)
  }

  spec both = shared
  prove every k in 0..strip_height {
    (pairs[k] & 255) == both[2 * k] and (pairs[k] >> 8) == both[2 * k + 1]
  }

  for k in 0..strip_height {
    length = widths[k].saturating_sub((pairs[k] & 255) + (pairs[k] >> 8))
    counts[k] = counts[k] + length
    pairs[k] |= if length == 0 { 0xffff } else { 0 }
  }

  prove every k in 0..strip_height {
    counts[k] == before.counts[k] + max(widths[k] - both[2 * k] - both[2 * k + 1], 0)
  }

  for k in 0..2 * strip_height { shared[k] = u8.wrap(pairs[k / 2] >> (8 * (k % 2))) }
  prove every k in 0..strip_height {
    shared[2 * k] == (pairs[k] & 255) and shared[2 * k + 1] == (pairs[k] >> 8)
  }

  for k in 0..2 * strip_height { margins[k] = min(margins[k], shared[k]) }
}
