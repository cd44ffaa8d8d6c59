// Chooses which segments a change rewrites as one. It's always the newest few, so that designs stay
// in the order in which they were saved.

pub data Fill { live: Size, removed: Size }

// Returns how many of the oldest segments to leave alone. Each of those holds more designs than all
// the later ones together, so there are at most about log2(n) segments and a design is rewritten
// about log2(n) times. None of them is mostly removed designs.
pub fn segments_to_keep(segments: [Fill], added: Size) -> Size {
  claim result <= segments.size
  claim every at in 0..result {
    segments[at].live > segments[at + 1..].sum(newer => newer.live) + added
      and segments[at].removed <= segments[at].live
  }

  // No segment is rewritten without cause: the oldest one that is, is too small or mostly removed.
  claim if segments.get(result) is some(oldest) {
    oldest.live <= segments[result + 1..].sum(newer => newer.live) + added
      or oldest.removed > oldest.live
  }

  var kept = segments.size, later: Int = added
  for at, segment in reverse segments {
    if segment.live <= later or segment.removed > segment.live { kept = at }
    later += segment.live
  }

  kept
}

fn full(sizes: [Size]) -> List<Fill> { sizes.map(live => Fill { live, removed: 0 }) }

test "segments merge as a binary counter carries" {
  expect segments_to_keep([], 1) == 0
  expect segments_to_keep(full([8, 2]), 1) == 2
  expect segments_to_keep(full([8, 2, 1]), 1) == 1
  expect segments_to_keep(full([4, 2, 1]), 1) == 0
}

test "a segment that's mostly removed is rewritten" {
  expect segments_to_keep([Fill { live: 5, removed: 5 }], 0) == 1
  expect segments_to_keep([Fill { live: 5, removed: 6 }], 0) == 0
}
