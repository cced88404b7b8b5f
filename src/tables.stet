// How much room a table, which is a Map or a Set, has for its entries. The coast shrinks its tables
// in step with this, so that the memory budget can tell their room from their sizes.
must not panic

const first_places = 4

// A table starts with a few places, and doubles them whenever it runs out.
pub fn places(entries: Size) -> Int {
  if entries == 0 { 0 } else { max(first_places, 1 << (entries - 1).bit_width()) }
}

// A table keeps its room as it empties. If it's shrunk to fit at just these sizes, it never has
// more room than `places` says, even when it grows again.
pub fn is_time_to_shrink(entries: Size) -> Bool {
  entries == places(entries) or 2 * entries <= first_places
}
