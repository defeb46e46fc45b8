// Where an animal can walk. Places are joined by passages, which gates may close, and a *space* is
// all the places that are joined by open ones.
import graph
import ./gate { Gate }
import ./geometry { Line, Point }

// One position of the gate that has this index.
pub data Latch { gate: Size, post: Point }

// A way between two places, which any one of `closers` shuts.
pub data Passage { from: Size, to: Size, closers: List<Latch> }

pub fn Latch.line(self, gates: [Gate]) -> Line { Line(gates[@gate].hinge, @post) }

pub fn Latch.is_set(self, gates: [Gate]) -> Bool {
  @gate < gates.size and not gates[@gate].is_open and gates[@gate].post == @post
}

pub fn Passage.is_open(self, gates: [Gate]) -> Bool {
  @closers.all(latch => not latch.is_set(gates))
}

// Numbers each place by the space that it's in.
pub fn label(place_count: Size, passages: [Passage], gates: [Gate]) -> List<Size> {
  require passages.all(passage => passage.from < place_count and passage.to < place_count)
  claim result.size == place_count
  claim every passage in passages {
    if passage.is_open(gates) { result[passage.from] == result[passage.to] }
  }

  var joined = graph.UnionFind.new()
  for at, passage in passages {
    invariant every done in passages[..at] {
      if done.is_open(gates) {
        joined.smallest_in_set(done.from) == joined.smallest_in_set(done.to)
      }
    }

    if passage.is_open(gates) { _ = joined.union(passage.from, passage.to) }
  }

  joined.labels(place_count)
}

pub spec fn is_step(passages: [Passage], gates: [Gate], from: Int, to: Int) -> Bool {
  any passage in passages {
    passage.is_open(gates)
      and ((passage.from == from and passage.to == to)
        or (passage.from == to and passage.to == from))
  }
}

pub spec fn is_walk(passages: [Passage], gates: [Gate], walk: [Size]) -> Bool {
  walk.size > 0 and every at in 1..walk.size { is_step(passages, gates, walk[at - 1], walk[at]) }
}

// No walk, however long, leads from one of these places to another of them.
pub spec fn are_apart(passages: [Passage], gates: [Gate], places: [Size]) -> Bool {
  every walk: List<Size> {
    every a in 0..places.size {
      every b in 0..places.size {
        if is_walk(passages, gates, walk)
            and walk[0] == places[a]
            and walk[walk.size - 1] == places[b] {
          a == b
        }
      }
    }
  }
}

// Returns the indexes of two of these places that share a space, the lower first, if there are any.
pub fn find_meeting(
  place_count: Size,
  passages: [Passage],
  gates: [Gate],
  places: [Size],
) -> (Size, Size)? {
  claim if result is none { are_apart(passages, gates, places) }

  labels = label(place_count, passages, gates)
  held = places.map(place => labels[place])
  for at, space in held {
    invariant every b in 0..at {
      every a in 0..b { held[a] != held[b] }
    }

    if held[..at].find(space) is some(earlier) { return (earlier, at) }
  }

  prove every walk: List<Size> {
    if is_walk(passages, gates, walk) { labels.get(walk[0]) == labels.get(walk[walk.size - 1]) }
  }

  none
}

// Places that are apart stay so when open gates are latched, wherever that's to.
pub proof fn latching_keeps_apart(
  passages: [Passage],
  loose: [Gate],
  tight: [Gate],
  places: [Size],
) {
  require are_apart(passages, loose, places), loose.size == tight.size
  require every at in 0..loose.size { loose[at].is_open or tight[at] == loose[at] }
  claim are_apart(passages, tight, places)

  prove every passage in passages {
    if passage.is_open(tight) { passage.is_open(loose) }
  }
}
