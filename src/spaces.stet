// Where an animal can walk. Places are joined by passages, which gates may close, and a *space* is
// all the places that are joined by open ones.
part walk_lemmas

import graph
import ./gate { Gate }
import ./geometry { Line, Point }

// One position of the gate that has this index.
pub data Latch { gate: Size, post: Point }

// A way between two places, which any one of `closers` shuts.
pub data Passage { from: Size, to: Size, closers: List<Latch> }

pub fn Latch.line(self, gates: [Gate]) -> Line { Line(gates[@gate].hinge, @post) }

pub fn Latch.is_set(self, gates: [Gate]) -> Bool {
  @gate < gates.size and not gates[@gate].is_open and gates[@gate].post == @post
}

// Whether the two positions can't both be taken.
pub fn Latch.clashes(self, other: Latch, gates: [Gate]) -> Bool {
  @gate == other.gate or @line(gates).collides(other.line(gates))
}

pub fn Passage.is_open(self, gates: [Gate]) -> Bool {
  @closers.all(latch => not latch.is_set(gates))
}

// Numbers each place by the space that it's in.
pub fn label(place_count: Size, passages: [Passage], gates: [Gate]) -> List<Size> {
  require passages.all(passage => passage.from < place_count and passage.to < place_count)
  claim result.size == place_count
  claim every passage in passages {
    if passage.is_open(gates) { result[passage.from] == result[passage.to] }
  }

  // Two places get the same number just when there's a walk from one to the other.
  claim every a in 0..place_count {
    every b in 0..place_count { (result[a] == result[b]) == can_walk(passages, gates, a, b) }
  }

  var joined = graph.UnionFind.new()
  prove every a: Size { can_walk(passages, gates, a, a) } by { standing_still(passages, gates, a) }
  for at, passage in passages {
    invariant every a: Size {
      every b: Size {
        if joined.smallest_in_set(a) == joined.smallest_in_set(b) {
          can_walk(passages, gates, a, b)
        }
      }
    }

    invariant every done in passages[..at] {
      if done.is_open(gates) {
        joined.smallest_in_set(done.from) == joined.smallest_in_set(done.to)
      }
    }

    if passage.is_open(gates) {
      proof walks_join(passages, gates, passage.from, passage.to)
      proof walks_join(passages, gates, passage.to, passage.from)
      _ = joined.union(passage.from, passage.to)
    }
  }

  labels = joined.labels(place_count)
  proof walks_keep_labels(passages, gates, labels)
  labels
}

pub spec fn is_step(passages: [Passage], gates: [Gate], from: Int, to: Int) -> Bool {
  any passage in passages {
    passage.is_open(gates)
      and ((passage.from == from and passage.to == to)
        or (passage.from == to and passage.to == from))
  }
}

// The places that an animal goes through, in order. There may be any number of them.
pub spec data Walk { places: List<Size> }

pub spec fn is_walk(passages: [Passage], gates: [Gate], walk: [Size]) -> Bool {
  walk.size > 0 and every at in 1..walk.size { is_step(passages, gates, walk[at - 1], walk[at]) }
}

pub spec fn leads(passages: [Passage], gates: [Gate], walk: Walk, from: Int, to: Int) -> Bool {
  places = walk.places
  is_walk(passages, gates, places) and places[0] == from and places[places.size - 1] == to
}

pub spec fn can_walk(passages: [Passage], gates: [Gate], from: Int, to: Int) -> Bool {
  any walk: Walk { leads(passages, gates, walk, from, to) }
}

// No walk, however long, leads from one of these places to another of them.
pub spec fn are_apart(passages: [Passage], gates: [Gate], places: [Size]) -> Bool {
  every a in 0..places.size {
    every b in 0..places.size {
      a == b or not can_walk(passages, gates, places[a], places[b])
    }
  }
}

// Returns the indexes of two of these places that share a space, the lower first, if there are any.
pub fn find_meeting(
  place_count: Size,
  passages: [Passage],
  gates: [Gate],
  places: [Size],
) -> (Size, Size)? {
  claim if result is none { are_apart(passages, gates, places) }

  labels = label(place_count, passages, gates)
  held = places.map(place => labels[place])
  for at, space in held {
    if held[..at].find(space) is some(earlier) { return (earlier, at) }
  }

  none
}

// Latching open gates never lets an animal walk where it couldn't.
pub proof fn latching_adds_no_walk(passages: [Passage], loose: [Gate], tight: [Gate]) {
  require loose.size == tight.size
  require every at in 0..loose.size { loose[at].is_open or tight[at] == loose[at] }
  claim every a: Size {
    every b: Size {
      if can_walk(passages, tight, a, b) { can_walk(passages, loose, a, b) }
    }
  }

  prove every passage in passages {
    if passage.is_open(tight) { passage.is_open(loose) }
  }
}
