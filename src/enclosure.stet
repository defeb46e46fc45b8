// Looks for a setting of the gates that opens some way to the destination, and none out of the
// yard.
//
// The search picks a way, and asks a solver to keep the outside from it. What the solver learns
// when it can't rules out other ways too.
import graph { Network }
import ./gate { Gate }
import ./geometry { Point }
import ./ground { Rooms, outside }
import ./leeway { Leeway }
import ./solver { Literal, Solver, Unsatisfiable }
import ./spaces { Latch, Passage }
import ./yard { Yard }

// The search can take exponential time. It gives up after this many steps.
const usual_patience = 100_000_000

// The solver has a variable for each room, then each wide passage and then each latch.
data Search {
  room_count: Size,
  // The passages that a route may take.
  passages: [Passage],
  latches: Map<Latch, Size>,
  // The rooms as a graph, whose edges are numbered like the passages.
  network: Network,
  solver: Solver,
}

// Returns the positions that keep the group in, chosen to leave it a wide choice of routes.
pub fn find(
  yard: Yard,
  leeway: Leeway,
  start: Point,
  goal: Point,
  patience: Int = usual_patience,
) -> Set<Latch>? {
  grid = yard.ground.grid
  rooms = yard.ground.rooms()
  (from, to) = (rooms.of_patch[grid.patch_at(start)], rooms.of_patch[grid.patch_at(goal)])

  // The ways that cross the least ground are tried first.
  costs = rooms.wide.map(passage => u32(rooms.sizes[passage.from] + rooms.sizes[passage.to]))
  var search = Search(rooms)
  {
    search.add_gate_rules(yard.layout.gates, leeway)
    search.add_ground_rules(rooms, from)
    search.run(from, to, costs, patience)
  } catch Unsatisfiable(_) {
    none
  }
}

fn Search.new(rooms: Rooms) -> Search {
  (room_count, passages) = (rooms.sizes.size, rooms.wide[..])
  var latches = Map<Latch, Size>()
  for at, latch in Set.of((rooms.wide + rooms.narrow).flat_map(passage => passage.closers)).keys() {
    latches[latch] = room_count + passages.size + at
  }

  edges = passages.map(passage => (Int(passage.from), Int(passage.to)))
  network = Network.undirected(room_count, edges) else panic("passages join rooms")
  solver = Solver(room_count + passages.size + latches.size)
  Search { room_count, passages, latches, network, solver }
}

fn fenced_in(room: Size) -> Literal { Literal { variable: room } }

// The passage is open, and fenced in.
fn Search.usable(self, passage: Size) -> Literal { Literal { variable: @room_count + passage } }

fn Search.latched(self, latch: Latch) -> Literal { Literal { variable: @latches[latch] } }

fn Search.add_gate_rules(edit self, gates: [Gate], leeway: Leeway) {
  for_drive = leeway.for_drive()
  latches = @latches.keys().sorted_by(latch => latch.line(gates).first())
  for at, latch in latches {
    if leeway.is_held[latch.gate] and latch.is_set(gates) { @solver.add([@latched(latch)]) }
    if not for_drive.has(latch) { @solver.add([@latched(latch).negated()]) }

    end = latch.line(gates).last()
    for other in latches[at + 1..] {
      if end < other.line(gates).first() { break }
      if latch.clashes(other, gates) {
        @solver.add([@latched(latch).negated(), @latched(other).negated()])
      }
    }
  }
}

fn Search.add_ground_rules(edit self, rooms: Rooms, start: Size) {
  @solver.add([fenced_in(outside).negated()])
  @solver.add([fenced_in(start)])

  // Any gap counts as a way out, however narrow.
  for passage in rooms.wide + rooms.narrow {
    for (here, there) in [(passage.from, passage.to), (passage.to, passage.from)] {
      closers = passage.closers.map(latch => @latched(latch))
      @solver.add(closers + [fenced_in(here).negated(), fenced_in(there)])
    }
  }

  for at, passage in @passages {
    unusable = @usable(at).negated()
    for room in [passage.from, passage.to] { @solver.add([unusable, fenced_in(room)]) }
    for latch in passage.closers { @solver.add([unusable, @latched(latch).negated()]) }
  }
}

fn Search.run(edit self, start: Size, goal: Size, costs: [u32], patience: Int) -> Set<Latch>? {
  // This is a quick way to learn most of the rooms that can never be fenced in.
  for room in 0..@room_count {
    _ = @solver.guess(fenced_in(room))
    @solver.forget_guesses()
  }

  var effort = 0
  while effort + @solver.effort < patience {
    effort += @passages.size
    paths = @paths_from(start, costs)
    way = paths.path(goal) else {
      @solver.add(@barrier(paths, goal).map(passage => @usable(passage)))
      continue
    }

    if @settle_around(way.edges) {
      return Set.of(@latches.keys().filter(latch => @solver.holds(@latched(latch))))
    }
  }

  none
}

fn Search.is_ruled_out(self, passage: Size) -> Bool { @solver.holds(@usable(passage).negated()) }

// The cheapest paths from `start`, by passages that aren't ruled out.
fn Search.paths_from(self, start: Size, costs: [u32]) -> graph.ShortestPaths {
  var walk = graph.Search.new(@room_count)
  walk.start([graph.Step { to: start, cost: 0 }])
  while walk.next() is some((room, _)) {
    for at, edge in @network.out_edges(room) {
      if @is_ruled_out(edge) { continue }
      _ = walk.relax(graph.Step { to: @network.successors(room)[at], cost: costs[edge], edge })
    }
  }

  walk.paths
}

// The passages where these paths stop short of the goal. Every way goes through one of them. Those
// into dead ends are left out, or the solver would try opening them.
fn Search.barrier(self, paths: graph.ShortestPaths, goal: Size) -> List<Size> {
  is_beyond = @network.graph.reached_along([goal], (_, room) => paths.cost(room) is none)
  List
    .filled_by(@passages.size, at => Size(at))
    .filter(at => is_beyond[@passages[at].from] != is_beyond[@passages[at].to])
}

// Tries to give every variable a value, with this way usable, and then as much else as can be.
fn Search.settle_around(edit self, way: [u32]) -> Bool {
  for passage in way {
    if @is_ruled_out(passage) or not @solver.guess(@usable(passage)) { return false }
  }

  wishes = List.filled_by(@passages.size, passage => @usable(passage))
    + @latches.map((latch, _) => @latched(latch).negated())
    + List.filled_by(@room_count, room => fenced_in(room))
  wishes.all(wish => @solver.guess(wish))
}
