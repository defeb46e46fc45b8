// Why the numbers that `label` gives out agree with where an animal can walk.
part of spaces

proof fn standing_still(passages: [Passage], gates: [Gate], place: Size) {
  claim can_walk(passages, gates, place, place)

  prove leads(passages, gates, Walk { places: [place] }, place, place)
}

// A walk to one end of a step can go on along any walk from its other end.
proof fn walks_join(passages: [Passage], gates: [Gate], from: Size, to: Size) {
  require is_step(passages, gates, from, to)
  claim every a: Size {
    every b: Size {
      if can_walk(passages, gates, a, from) and can_walk(passages, gates, to, b) {
        can_walk(passages, gates, a, b)
      }
    }
  }

  prove every first: Walk {
    every second: Walk {
      if first.places.first() is some(a)
          and second.places.last() is some(b)
          and leads(passages, gates, first, a, from)
          and leads(passages, gates, second, to, b) {
        leads(passages, gates, Walk { places: first.places + second.places }, a, b)
      }
    }
  }
}

proof fn walks_keep_labels(passages: [Passage], gates: [Gate], labels: [Size]) {
  require every passage in passages {
    if passage.is_open(gates) { labels.get(passage.from) == labels.get(passage.to) }
  }

  claim every a: Size {
    every b: Size {
      if can_walk(passages, gates, a, b) { labels.get(a) == labels.get(b) }
    }
  }

  prove every walk: Walk {
    if is_walk(passages, gates, walk.places) {
      labels.get(walk.places[0]) == labels.get(walk.places[walk.places.size - 1])
    }
  }
}
