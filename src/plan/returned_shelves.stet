// The author may send one of the agent's shelves back. Only what's new in it arrives.
part of plan

// Returns the paths to leave out of a shelf that the author has sent back: each file that she has
// in her own shelf or in an earlier copy, and each folder that holds no other, even the shelf
// itself.
fn redundant_paths<E>(
  shelf: Str,
  listing: Listing,
  revision: Listing,
  is_copy: fn(Str, Str) -> Bool fails E,
) -> Set<Text> fails E {
  places = [Text(shelf)] + earlier_places(shelf, listing)
  paths = revision.keys().filter(path => path.cut('/').0 == shelf)
  var redundant = Set.of(paths)
  for path in paths {
    if revision[path] is :folder { continue }
    twins = places.map(place => place + path[shelf.size..])
    if twins.any(twin => listing.get(twin) == :file and is_copy(path, twin)) { continue }

    // A new file needs the folders above it too.
    var needed: Str = path
    while redundant.has(needed) {
      _ = redundant.swap_remove(needed)
      needed = needed.cut_last('/').0
    }
  }

  redundant
}
