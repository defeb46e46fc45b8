// The state of the editor, and what each command does to it. It knows nothing of keys or the
// screen.
import ./directions { Directions }
import ./gate { Gate, Length }
import ./geometry { Line, Point }
import ./group { Head, with_digit, without_last_digit }
import ./handout
import ./layout { Layout }
import ./pen { Name, Pen }
import ./plan { Plan }
import ./yard { Problem, Yard }

// A new gate has this length, in feet, if there's no post for it to reach.
const usual_gate_length = 12

// What the manager is in the middle of.
pub type Mode =
  | browsing
  | fencing(start: Point)
  | cutting(start: Point)
  // The hinge is at the cursor, and `choice` counts through the posts in reach.
  | hanging(length: Length, choice: Size)
  // A head count is being typed, for the space at the cursor.
  | counting(head: Head?)
  // A name is being typed for the pen at the cursor, and then its limit.
  | naming(typed: Name?)
  | limiting(name: Name, limit: Head?)
  // The cursor is picking a destination for the group that has this index.
  | choosing(mover: Size)
  // A name is being typed to look for, perhaps as the destination of this group.
  | finding(typed: Name?, mover: Size?)
  | reviewing(directions: Frozen<Directions>, selected: Size)

// Whether every character goes to what's being typed, so that none is a command. That's so for a
// limit, but not for a count, which takes only digits. While one of those is typed, the cursor can
// still be moved to another space, Space confirms it and q quits.
pub fn Mode.takes_every_char(self) -> Bool { self is :naming(_) | :limiting(_, _) | :finding(_, _) }

// A command that doesn't apply.
pub table Mistake  | message: Str {
  nothing_to_undo  | "There's nothing to undo."
  no_gate_here     | "Put the cursor on a gate first."
  no_post_in_reach | "No post is in reach. Change the length, or set a post first."
  no_head_count    | "Type how many head there are."
  not_a_limit      | "A limit is 1 to 999,999 head, or blank for none."
  no_groups        | "There are no cattle yet."
  no_group_here    | "Put the cursor among some cattle first. Tab finds them."
  no_room          | "No empty pen has room for them."
}

pub Mistake is Shown {
  fn text(self) -> Text { @message }
}

pub data NoSuchPen { name: Name }

pub NoSuchPen is Shown {
  fn text(self) -> Text { "No pen is named {@name}." }
}

pub type App {
  // The whole App is copied for each key, so what's large is shared.
  pub readonly yard: Frozen<Yard>,
  pub readonly mode: Mode = :browsing,
  pub readonly cursor: Point = Point(2, 2),
  // Why the last command was refused, or what it did.
  pub notice: Text = "",
  // The point at the top left of the map.
  pub corner: Point = Point(0, 0),
  // Goes up whenever the yard changes.
  pub readonly revision: Int = 0,
  history: List<Frozen<Layout>> = [],
}
  // The plan on the screen was checked against the yard as it is now.
  claim if @mode is :reviewing(directions, _) { directions.plan.is_sound_for(@yard) }

pub fn App.new(take yard: Yard) -> App { App { yard: Frozen.of(yard) } }

pub fn App.move_cursor(edit self, east: Int, south: Int) { @cursor = @cursor.moved(east, south) }

pub fn App.go_to_next_group(edit self) {
  groups = @yard.layout.groups
  if groups.is_empty() { fail Mistake.no_groups }
  next = if groups.find_where(group => group.spot == @cursor) is some(at) {
    at + 1
  } else {
    @yard.group_at(@cursor) else 0
  }

  @cursor = groups[next % groups.size].spot
}

pub fn App.cancel(edit self) {
  if @mode is :reviewing(directions, _) {
    @cursor = directions.plan.destination
    @mode = :choosing(directions.plan.mover)
  } else if @mode is :finding(_, some(mover)) {
    @mode = :choosing(mover)
  } else {
    @mode = :browsing
  }
}

pub fn App.start_move(edit self) {
  mover = @yard.group_at(@cursor) else fail Mistake.no_group_here
  @mode = :choosing(mover)
}

pub fn App.go_to_next_empty_pen(edit self, mover: Size) {
  pens = @yard.layout.pens
  head = @yard.layout.groups[mover].head
  occupants = @yard.occupants()
  first = if @yard.pen_at(@cursor) is some(here) { here + 1 } else { 0 }
  for step in 0..pens.size {
    at = (first + step) % pens.size
    if occupants[@yard.pen_areas[at]] is none and pens[at].has_room_for(head) {
      @cursor = pens[at].spot
      return
    }
  }

  fail Mistake.no_room
}

pub fn App.start_finding(edit self) {
  @mode = :finding(none, if @mode is :choosing(mover) { mover } else { none })
}

// Goes so many items down the plan, and puts the cursor on that one.
pub fn App.step_through_plan(edit self, count: Int) {
  :reviewing(directions, selected) = @mode else return
  next = (selected + count).clamp(0, directions.items.size - 1)
  @cursor = match directions.items[next] {
    :set(gate) | :shut(gate) => @yard.layout.gates[gate].hinge
    :watch(alley) => directions.side_alleys[alley].place
    :way_out(place, _) => place
  }

  @mode = :reviewing(directions, next)
}

// `write` puts the plan's text somewhere, and returns a notice of how that went.
pub fn App.write_plan(edit self, write: fn(Str) -> Text) {
  // No cattle move and no gate swings. The plan, my place in it and what can be undone all stay.
  claim identical(self, App { ..old self, notice: @notice })

  :reviewing(directions, _) = @mode else return
  @notice = write(handout.text(@yard, directions))
}

pub fn App.start_fence(edit self) { @mode = :fencing(@cursor) }
pub fn App.start_cut(edit self) { @mode = :cutting(@cursor) }

pub fn App.start_gate(edit self) {
  @mode = :hanging(@yard.fencing.shortest_gate(@cursor) else usual_gate_length, 0)
}

pub fn App.lengthen_gate(edit self, feet: Int) {
  if @mode is :hanging(length, _) and Length.of(length + feet) is some(longer) {
    @mode = :hanging(longer, 0)
  }
}

pub fn App.choose_next_post(edit self) {
  if @mode is :hanging(length, choice) { @mode = :hanging(length, choice + 1) }
}

// The gate that's being hung, if it reaches a post.
pub fn App.draft_gate(self) -> Gate? {
  :hanging(length, choice) = @mode else return none
  posts = @yard.fencing.posts_in_reach(@cursor, length)
  if posts.is_empty() { return none }
  Gate(@yard.layout.next_gate_number(), @cursor, length, posts[choice % posts.size])
}

pub fn App.swing_gate(edit self) {
  // Only `Yard.swung` checks the moment when the gate is between posts.
  claim before App.replace_yard(_, next) {
    last Yard.swung returned swung and swung.layout == next.layout
  }

  gate = @yard.layout.gate_at(@cursor) else fail Mistake.no_gate_here
  @record(@yard.swung(gate))
}

pub fn App.start_count(edit self) { @mode = :counting(none) }

pub fn App.start_naming(edit self) {
  if @yard.why_not_in_pen(@cursor) is some(reason) { fail reason }
  @mode = :naming(if @yard.pen_at(@cursor) is some(at) { @yard.layout.pens[at].name } else { none })
}

pub fn App.type_char(edit self, char: Char) {
  match edit @mode {
    :naming(typed) | :finding(typed, _) => typed = pen.with_char(typed, char)
    // A digit that a count can't take is dropped in silence.
    :counting(head) => if char.to_digit(10) is some(digit) {
      head = with_digit(head, digit) else head
    }
    // A limit's is refused aloud, since a 0 that was dropped would leave the pen with no limit at
    // all.
    :limiting(_, limit) => if char.to_digit(10) is some(digit) {
      limit = with_digit(limit, digit) else fail Mistake.not_a_limit
    }
    else => {}
  }
}

pub fn App.erase_char(edit self) {
  match edit @mode {
    :naming(typed) | :finding(typed, _) => typed = pen.without_last_char(typed)
    :counting(typed) | :limiting(_, typed) => typed = without_last_digit(typed)
    else => {}
  }
}

pub fn App.add_post(edit self) {
  post = @cursor
  @change((edit layout) => layout.add_post(post))
}

pub fn App.remove(edit self) {
  point = @cursor
  @change((edit layout) => layout.remove_at(point))
}

// Finishes what the manager is in the middle of.
pub fn App.confirm(edit self) {
  // Planning a move and making it never lose or gain an animal, even if they're refused.
  claim if (old @mode) is :choosing(_) | :finding(_, _) | :reviewing(_, _) {
    @yard.layout.groups.map(group => (group.number, group.head))
      == (old @yard).layout.groups.map(group => (group.number, group.head))
  }

  // The move that's made is the one that was reviewed.
  claim if succeeds and (old @mode) is :reviewing(directions, _) {
    @yard.layout.gates == directions.plan.after
      and @yard.fencing == (old @yard).fencing
      and @yard.layout.groups[directions.plan.mover].spot == directions.plan.destination
  }

  mode = copy @mode
  match mode {
    :browsing => {}
    :fencing(start) => @build_fence(Line(start, @cursor))
    :cutting(start) => @cut_gap(Line(start, @cursor))
    :hanging(_, _) => @hang_gate()
    :counting(typed) => @set_count(typed)
    :naming(none) => @remove_name()
    :naming(some(name)) => @ask_for_limit(name)
    :limiting(name, limit) => @name_pen(name, limit)
    :finding(typed, mover) => @find_pen(typed, mover)
    :choosing(mover) => @plan_move(mover)
    :reviewing(directions, _) => @carry_out(directions.plan)
  }
}

// The next fence starts where this one ends, unless it has no length.
fn App.build_fence(edit self, fence: Line) {
  @change((edit layout) => layout.add_fence(fence))
  @mode = if fence.from == fence.to { :browsing } else { :fencing(fence.to) }
}

fn App.cut_gap(edit self, gap: Line) {
  @change((edit layout) => layout.cut(gap))
  @mode = :browsing
}

fn App.hang_gate(edit self) {
  gate = @draft_gate() else fail Mistake.no_post_in_reach
  @change((edit layout) => layout.gates.push(gate))
  @mode = :browsing
}

// Corrects the count of the group that can walk to the cursor, or else puts a new one there.
fn App.set_count(edit self, typed: Head?) {
  head = typed else fail Mistake.no_head_count
  spot = @cursor
  match @yard.group_at(spot) {
    some(group) => @change((edit layout) => layout.groups[group].head = head)
    none => @change((edit layout) => layout.add_group(spot, head))
  }

  @mode = :browsing
}

fn App.remove_name(edit self) {
  if @yard.pen_at(@cursor) is some(at) { @change((edit layout) => _ = layout.pens.remove(at)) }
  @mode = :browsing
}

fn App.ask_for_limit(edit self, name: Name) {
  pens = @yard.layout.pens
  here = @yard.pen_at(@cursor)
  if @yard.layout.pen_called(name) is some(other) and here != other {
    fail Problem.pen_name_taken(pens[other].name)
  }

  @mode = :limiting(name, if here is some(at) { pens[at].limit } else { none })
}

// A pen that already has a name keeps its spot, and its place among the others.
fn App.name_pen(edit self, name: Name, limit: Head?) {
  spot = @cursor
  match @yard.pen_at(spot) {
    some(at) => @change((edit layout) => layout.pens[at] = Pen { ..layout.pens[at], name, limit })
    none => @change((edit layout) => layout.pens.push(Pen { name, spot, limit }))
  }

  @mode = :browsing
}

fn App.find_pen(edit self, typed: Name?, mover: Size?) {
  // Whether or not the pen is found, the search is over.
  @cancel()
  name = typed else return
  found = @yard.layout.pen_called(name) else fail NoSuchPen { name }
  @cursor = @yard.layout.pens[found].spot
  if mover is some(group) { @plan_move(group) }
}

fn App.plan_move(edit self, mover: Size) {
  @mode = :reviewing(Frozen.of(Directions(@yard, Plan(@yard, mover, @cursor))), 0)
  @step_through_plan(0)
}

fn App.carry_out(edit self, plan: Plan) {
  proved require plan.is_sound_for(@yard)

  to_pen = if pen.title(plan.target_pens(@yard)) is some(title) { ", to pen {title}" } else { "" }
  @record(plan.carried_out(@yard))
  group = @yard.layout.groups[plan.mover]
  @notice = "Moved group {group.name()}, all {group.head} head{to_pen}."
  @cursor = plan.destination
}

pub fn App.undo(edit self) {
  earlier = @history.pop() else fail Mistake.nothing_to_undo
  @replace_yard(Yard(earlier.value))
}

// Fails, and changes nothing, if the new layout couldn't stand.
fn App.change(edit self, apply: fn(edit Layout)) {
  var layout = copy @yard.layout
  apply(edit layout)
  if layout != @yard.layout { @record(Yard(layout)) }
}

fn App.record(edit self, take yard: Yard) {
  @history.push(Frozen.of(@yard.layout))
  @replace_yard(yard)
}

// Whatever the manager was in the middle of was about the old yard.
fn App.replace_yard(edit self, take yard: Yard) {
  @yard = Frozen.of(yard)
  @mode = :browsing
  @revision += 1
}
