// The checks that every plan has to pass. Each claims the promise that it stands for.
part of plan

fn Plan.check_limit(self, yard: Yard) {
  claim succeeds == @is_within_limit(yard)

  pens = @target_pens(yard)
  if exceeded_limit(pens, yard.layout.groups[@mover].head) is some(limit) {
    fail Refusal.over_limit(pen.title(pens) else panic("a space with a limit has a name"), limit)
  }
}

// What only a bug in proposal.stet could cause.
type Flaw =
  | impossible_position
  | groups_could_meet
  | others_could_leave
  | way_is_barred
  | way_is_too_narrow
  | not_shut_in

fn Plan.find_flaw(self, yard: Yard) -> Flaw? {
  claim if result is none { @is_workable_in(yard) }

  if not can_be_set(yard, yard.layout.gates, @during) { return :impossible_position }
  if not can_be_set(yard, @during, @after) { return :impossible_position }
  if not are_groups_apart(yard, @during, @after) { return :groups_could_meet }
  if not are_others_in(yard, @mover, @during, @after) { return :others_could_leave }
  if not is_way_open(yard, @during, yard.homes[@mover], @goal) { return :way_is_barred }
  if @route.barring.any((latch, _) => latch.is_set(@during)) { return :way_is_barred }
  if @route.first_pinch(yard.ground.grid) is not none { return :way_is_too_narrow }

  space_of = yard.ground.spaces(@after)
  if space_of[@goal] == space_of[outside] { :not_shut_in } else { none }
}

fn can_be_set(yard: Yard, was: [Gate], gates: [Gate]) -> Bool {
  claim if result { are_positions(yard, was, gates) }

  if gates.size != was.size { return false }
  check_gates(gates, yard.latch_posts) catch _ { return false }
  every at, gate in gates { gate.is_position_of(was[at]) }
}

fn is_way_open(yard: Yard, during: [Gate], home: Size, goal: Size) -> Bool {
  claim if result { opens_way(yard, during, home, goal) }

  (space_before, space_during) = (yard.ground.spaces(yard.layout.gates), yard.ground.spaces(during))
  (start, end) = (space_before[home], space_during[goal])
  every area, space in space_before { space != start or space_during[area] == end }
}

// The worst moment of a move, when every gate that it swings is unlatched.
fn loosest(before: [Gate], during: [Gate], after: [Gate]) -> List<Gate> {
  require before.size == during.size == after.size
  claim result.size == before.size and every at, gate in result {
    gate.is_open or (gate == before[at] and during[at] == before[at] and after[at] == before[at])
  }

  List.filled_by(before.size, at => {
    if during[at] == before[at] and after[at] == before[at] {
      before[at]
    } else {
      before[at].opened()
    }
  })
}

fn are_groups_apart(yard: Yard, during: [Gate], after: [Gate]) -> Bool {
  require during.size == after.size == yard.layout.gates.size
  claim if result { keeps_apart(yard, during, after) }

  before = yard.layout.gates
  loose = loosest(before, during, after)
  if yard.ground.find_meeting(loose, yard.homes) is not none { return false }

  prove every gates: List<Gate> {
    if leaves_the_rest(before, during, after, gates) {
      spaces.are_apart(yard.ground.passages, gates, yard.homes)
    }
  } by {
    spaces.latching_adds_no_walk(yard.ground.passages, loose, gates)
  }

  true
}

fn are_others_in(yard: Yard, mover: Size, during: [Gate], after: [Gate]) -> Bool {
  require during.size == after.size == yard.layout.gates.size
  claim if result { keeps_others_in(yard, mover, during, after) }

  before = yard.layout.gates
  loose = loosest(before, during, after)
  space_of = yard.ground.spaces(loose)
  are_in = every group, home in yard.homes { group == mover or space_of[home] != space_of[outside] }
  if not are_in { return false }

  prove every gates: List<Gate> {
    if leaves_the_rest(before, during, after, gates) {
      every group, home in yard.homes {
        group == mover or not spaces.can_walk(yard.ground.passages, gates, home, outside)
      }
    }
  } by {
    spaces.latching_adds_no_walk(yard.ground.passages, loose, gates)
  }

  true
}
