// Finds which of many rectangles overlap, without trying every pair.
//
// The plane is cut into horizontal bands, and each band is swept from left to right. Only bands
// that hold something exist, so the world can be any size.

import ./geometry { Rect }

data Entry { band: Int, index: Size, rect: Rect }

// Calls `visit` once for each pair of rectangles that share a pixel, with the lower index first.
pub fn each_overlapping(rects: [Rect], visit: fn(Size, Size)) {
  if rects.is_empty() { return }

  // At this height there are under three entries for each rectangle, however their sizes vary.
  band_height = 1 + 2 * rects.sum(rect => max(rect.bottom - rect.top, 0)) / rects.size
  entries = sorted_entries(rects, band_height)
  for at, entry in entries {
    band_top = entry.band * band_height
    for other in entries[at + 1..] {
      if other.band != entry.band or other.rect.left >= entry.rect.right { break }

      // Two rectangles may meet in several bands, and only the one where they begin to counts.
      top = max(entry.rect.top, other.rect.top)
      if (top >= band_top) & (top < min(entry.rect.bottom, other.rect.bottom)) {
        visit(min(entry.index, other.index), max(entry.index, other.index))
      }
    }
  }
}

// Lists each rectangle in every band that it reaches, by band and then from left to right.
fn sorted_entries(rects: [Rect], band_height: Int) -> List<Entry> {
  var entries = List<Entry>()
  for index, rect in rects {
    if rect.is_empty() { continue }
    for band in rect.top.floor_div(band_height)..=(rect.bottom - 1).floor_div(band_height) {
      entries.push(Entry { band, index, rect })
    }
  }

  entries.sort_by_int(entry => entry.rect.left)
  entries.sort_by_int(entry => entry.band)
  entries
}
