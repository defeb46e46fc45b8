// A plan as the manager reads it: what to do and what to watch for, in walking order.
import ./gate { Gate }
import ./geometry { Point }
import ./pen
import ./plan { Plan }
import ./roaming { Roaming, SideAlley }
import ./shutting
import ./walking_order { Stop, gate_stops, stop_for_alley, stop_for_gate }
import ./yard { Yard }

// The manager sets the gates for the drive, and afterward shuts the group in.
pub type Stage = drive | shutting

// A gate or a side alley is given by its index.
pub type Item =
  // Before the drive, put this gate where `Plan.during` has it.
  | set(gate: Size)
  // A side alley that stays inside the yard.
  | watch(side_alley: Size)
  // Once the group is in, put this gate where `Plan.after` has it.
  | shut(gate: Size)
  // A way out of the yard, which is open for the drive, or is left by the gate that was just shut.
  | way_out(place: Point, stage: Stage)

fn Item.stage(self) -> Stage {
  match self {
    :set(_) | :watch(_) => :drive
    :shut(_) => :shutting
    :way_out(_, stage) => stage
  }
}

// The gates that these items shut, in order.
pub fn shut_by(items: [Item]) -> List<Size> {
  items.filter_map(item => if item is :shut(gate) { gate } else { none })
}

pub type Directions {
  pub readonly plan: Plan,
  pub readonly side_alleys: List<SideAlley>,
  pub readonly items: List<Item>,
  could_leave: Bool,
}

pub fn Directions.new(yard: Yard, plan: Plan) -> Directions {
  require plan.during.size == plan.after.size == yard.layout.gates.size
  claim result.plan == plan

  // No gate is given two settings for the drive, and none that has to swing is left out.
  claim every gate in 0..yard.layout.gates.size {
    result.items.count(item => item == :set(gate)) <= 1
      and (result.items.has(:set(gate)) or plan.during[gate] == yard.layout.gates[gate])
  }

  // The same goes for shutting the group in.
  claim every gate in 0..yard.layout.gates.size {
    result.items.count(item => item == :shut(gate)) <= 1
      and (result.items.has(:shut(gate)) or plan.after[gate] == plan.during[gate])
  }

  // Nothing is shut behind the group until all that's for the drive has been listed.
  claim every later, item in result.items {
    item.stage() is :shutting
      or every earlier in 0..later { result.items[earlier].stage() is :drive }
  }

  // Without the warning, there's no way out of the yard during the drive, or after any line that
  // shuts the group in.
  claim if result.risk() is not :way_out {
    shut = shut_by(result.items)
    shutting.keeps_in(yard, plan, plan.during) and every count in 1..=shut.size {
      shutting.keeps_in(yard, plan, shutting.gates_after(plan, shut[..count]))
    }
  }

  // Every side alley that was found is listed, and one that leads outside as a way out.
  claim is_permutation(result.side_alleys, Roaming(yard, plan).side_alleys)
  claim every at, alley in result.side_alleys {
    result.items.has(if alley.leads_outside { :way_out(alley.place, :drive) } else { :watch(at) })
  }

  // Each has a line of its own, even if two ways out have one place.
  claim every place: Point {
    result.items.count(item => item == :way_out(place, :drive))
      == result.side_alleys.count(alley => alley.leads_outside and alley.place == place)
  }

  roaming = Roaming(yard, plan)
  side_alleys = roaming.side_alleys.sorted_by(alley => alley.step)
  stops = gate_stops(yard, plan, roaming)
  var items = drive_items(yard, plan, side_alleys, stops)
  items.append(shutting_items(yard, plan, stops))
  could_leave = not shutting.nobody_leaves(yard, plan, shut_by(items))
  Directions { plan, side_alleys, items, could_leave }
}

fn drive_items(
  yard: Yard,
  plan: Plan,
  side_alleys: [SideAlley],
  stops: Map<Size, Stop>,
) -> List<Item> {
  require plan.during.size == yard.layout.gates.size
  claim result.all(item => item.stage() is :drive)
  claim every gate in 0..yard.layout.gates.size {
    result.count(item => item == :set(gate))
      == if stops.has(gate) or plan.during[gate] != yard.layout.gates[gate] { 1 } else { 0 }
  }

  claim every at, alley in side_alleys {
    result.has(if alley.leads_outside { :way_out(alley.place, :drive) } else { :watch(at) })
  }

  claim every place: Point {
    result.count(item => item == :way_out(place, :drive))
      == side_alleys.count(alley => alley.leads_outside and alley.place == place)
  }

  var listed = List<(Stop, Item)>()
  for at, alley in side_alleys {
    invariant listed.size == at and every done, (_, item) in listed {
      item
        == if side_alleys[done].leads_outside {
          :way_out(side_alleys[done].place, :drive)
        } else {
          :watch(done)
        }
    }

    invariant every place: Point {
      listed.count(((_, item)) => item == :way_out(place, :drive))
        == side_alleys[..at].count(done => done.leads_outside and done.place == place)
    }

    item: Item = if alley.leads_outside { :way_out(alley.place, :drive) } else { :watch(at) }
    listed.push((stop_for_alley(alley), item))
  }

  for gate, before in yard.layout.gates {
    invariant every other in 0..yard.layout.gates.size {
      listed.count(((_, item)) => item == :set(other))
        == if other < gate
            and (stops.has(other) or plan.during[other] != yard.layout.gates[other]) {
              1
            } else {
              0
            }
    }

    if stops.has(gate) or plan.during[gate] != before {
      listed.push((stop_for_gate(stops, gate), :set(gate)))
    }
  }

  listed.sort_by(((stop, _)) => stop)
  listed.map(((_, item)) => item)
}

fn shutting_items(yard: Yard, plan: Plan, stops: Map<Size, Stop>) -> List<Item> {
  require plan.during.size == plan.after.size
  claim result.all(item => item.stage() is :shutting)
  claim every gate in 0..plan.after.size {
    result.count(item => item == :shut(gate))
      == if plan.after[gate] == plan.during[gate] { 0 } else { 1 }
  }

  var walking = List<Size>()
  for gate, after in plan.after {
    invariant every other in 0..plan.after.size {
      walking.count(listed => listed == other)
        == if other < gate and plan.after[other] != plan.during[other] { 1 } else { 0 }
    }

    if after != plan.during[gate] { walking.push(gate) }
  }

  walking.sort_by(gate => stop_for_gate(stops, gate))
  steps = shutting.steps(yard, plan, walking)
  var items = List<Item>()
  for at, step in steps {
    invariant every gate in 0..plan.after.size {
      items.count(item => item == :shut(gate))
        == steps.map(done => done.gate)[..at].count(other => other == gate)
    }

    items.push(:shut(step.gate))
    items.append(step.ways_out.map(place => Item.way_out(place, :shutting)))
  }

  items
}

pub fn move_title(yard: Yard, mover: Size) -> Text {
  group = yard.layout.groups[mover]
  "Move {group.name()}, {group.head} head"
}

// The worst that a plan leaves open.
pub type Risk = way_out | side_alleys(count: Size)

pub Risk is Shown {
  fn text(self) -> Text {
    match self {
      :way_out => "THEY COULD LEAVE THE YARD"
      :side_alleys(0) => "No side alley is left open."
      :side_alleys(count) => "Watch {count.with_noun("side alley", "side alleys")}."
    }
  }
}

pub fn Directions.risk(self) -> Risk {
  if @could_leave { :way_out } else { :side_alleys(@side_alleys.size) }
}

// The first item for the drive has a heading, and so does the first for shutting the group in.
pub fn Directions.heading_above(self, yard: Yard, at: Size) -> Text? {
  stage = @items[at].stage()
  if at > 0 and stage == @items[at - 1].stage() { return none }
  if stage is :drive { return "Hold them back, and set:" }
  title = pen.title(@plan.target_pens(yard)) else return "Once they're all in:"
  "Once they're all in pen {title}:"
}

// The words for one of `items`.
pub fn Directions.describe(self, yard: Yard, item: Item) -> Text {
  match item {
    :set(gate) => {
      "{gate_title(yard, gate)}: {setting(yard.layout.gates[gate], @plan.during[gate])}"
        + @making_room(yard, item, @plan.during[gate])
    }
    :shut(gate) => {
      "{gate_title(yard, gate)}: {setting(@plan.during[gate], @plan.after[gate])}"
        + @making_room(yard, item, @plan.after[gate])
    }
    :watch(at) => "{@side_alleys[at].feet} ft side alley at {@side_alleys[at].place}"
    :way_out(place, _) => "WAY OUT OF THE YARD at {place}"
  }
}

// In walking order, a gate may be wanted in a gap that one farther down the list has yet to leave.
fn Directions.making_room(self, yard: Yard, item: Item, wanted: Gate) -> Text {
  at = @items.find(item) else panic("the item is one of these")
  in_the_way = @items[at + 1..].filter_map(later => {
    other = match (item, later) {
      (:set(_), :set(gate)) => yard.layout.gates[gate]
      (:shut(_), :shut(gate)) => @plan.during[gate]
      else => return none
    }

    if other.collides(wanted) { "gate {other.number}" } else { none }
  })

  if in_the_way.is_empty() { "" } else { " (first unlatch {in_the_way.join(" and ")})" }
}

fn gate_title(yard: Yard, gate: Size) -> Text {
  number = yard.layout.gates[gate].number
  beside = yard.ground.areas_beside(gate, yard.layout.gates)
  title = pen.title(yard.pens_where(area => beside.has(area))) else return "Gate {number}"
  "Gate {number} (pen {title})"
}

fn setting(was: Gate, gate: Gate) -> Text {
  match (gate.is_open, gate == was) {
    (true, true) => "leave open"
    (true, false) => "swing open"
    (false, true) => "keep {gate.line().compass()}"
    (false, false) => "latch {gate.line().compass()} at {gate.post}"
  }
}
