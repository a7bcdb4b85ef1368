// Compares a strip of two shapes as bits, which is quickest if both have many runs.

part of body

const word_size = 32

// For each row of a strip, a bit for each solid pixel of some columns.
type Words = [u32; strip_height]
type WordWidth = u8 where 1 <= it <= word_size

// Turns each shape's runs into bits and compares those, a word's columns at a time.
simd fn overlap_of_bits(a: Shape, b: Shape, met: Meeting, row: u8) -> Overlap {
  proved require a.is_valid(), b.is_valid(), met.is_of(a, b), row < met.height
  claim every k in 0..strip_height { result.lane(k).is_whole(a, b, met, row + k) } by {
    scanned_lane_is_whole(result.lane(k), a, b, met, row + k)
  }

  simd512.enable()
  var found = Overlap { counts: [0; strip_height], margins: [no_run; 2 * strip_height] }
  for word in 0..met.width.ceil_div(word_size) {
    invariant every k in 0..strip_height {
      found.lane(k).has_scanned(a, b, met, row + k, min(word * word_size, met.width))
    }

    spec before = found
    from = word * word_size
    width = min(met.width - from, word_size)
    a_words = a.words(met.a_top + row, met.a_left + from, width)
    b_words = b.words(met.b_top + row, met.b_left + from, width)
    var shared = [u32(0); strip_height]
    for k in 0..strip_height {
      shared[k] = if k < met.height - row { a_words[k] & b_words[k] } else { 0 }
    }

    found.add_words(shared, from, met.width)
    prove every k in 0..strip_height {
      found.lane(k).has_scanned(a, b, met, row + k, from + width)
    } by {
      one_more_is_scanned(
        before.lane(k),
        a,
        b,
        met,
        row + k,
        from,
        a_words[k],
        b_words[k],
        shared[k],
      )
    }
  }

  found
}

// Returns the bits of `width` columns, from the pixel that's `left` across the shape and `row`
// down.
inline fn Shape.words(self, row: u8, left: u8, width: WordWidth) -> Words {
  claim every k in 0..strip_height { @has_word(result[k], @slots, row + k, left, width) }

  right = @width - left - width
  var words = [u32(0); strip_height], reader = @reader(row, left, right)
  for slot in 0..@slots {
    // The reader is at this slot, and the words have the runs of the earlier ones.
    invariant @is_read_by(reader, slot, row, left, right)
    invariant every k in 0..strip_height { @has_word(words[k], slot, row + k, left, width) }

    spec (reader_before, before) = (reader, words)
    strip = reader.next()
    proof reads_slot(self, reader_before, strip, reader, slot, row, left, right)
    add_bits(edit words, strip, width)
    prove every k in 0..strip_height { @has_word(words[k], slot + 1, row + k, left, width) } by {
      one_more_is_set(self, before[k], words[k], run_in(strip, k), slot, row + k, left, width)
    }
  }

  words
}

// Sets the bits of one run in each row.
inline fn add_bits(edit words: Words, strip: Strip, width: WordWidth) {
  claim every k in 0..strip_height { adds_run((old words)[k], words[k], run_in(strip, k), width) }

  for k in 0..strip_height {
    words[k] = with_run(words[k], strip[2 * k], strip[2 * k + 1], width)
  }
}

inline fn with_run(word: u32, left: u32, right: u32, width: WordWidth) -> u32 {
  claim adds_run(word, result, (left, right), width)

  all = u32.max_value() >> (word_size - width)
  run = (all <<% (left % word_size)) & (all >> (right % word_size))
  word | if max(left, right) < word_size { run } else { 0 }
}

// Adds pixels that are right of those that it has. They begin `from` across a meeting `width` wide.
inline fn Overlap.add_words(edit self, words: Words, from: u8, width: u8) {
  claim every k in 0..strip_height {
    @lane(k) == (old self).lane(k).with_word(words[k], from, width)
  }

  for k, word in words {
    if word == 0 { continue }

    @counts[k] += u16(word.count_ones())
    @margins[2 * k] = min(@margins[2 * k], from + u8(word.trailing_zeros()))
    @margins[2 * k + 1] = width - from - u8(word.bit_width())
  }
}
