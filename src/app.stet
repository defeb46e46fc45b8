// The state of the editor, and what each command does to it. It knows nothing of keys or the
// screen.
import ./geometry { Line, Point }
import ./layout { Layout }

// What the manager is in the middle of.
pub type Mode = browsing | fencing(start: Point) | cutting(start: Point)

pub type App {
  pub readonly layout: Layout,
  pub readonly mode: Mode = :browsing,
  pub readonly cursor: Point = Point(2, 2),
  // Why the last command was refused, or what it did.
  pub notice: Text = "",
  // The point at the top left of the map.
  pub corner: Point = Point(0, 0),
  history: List<Frozen<Layout>> = [],
}

pub fn App.new(take layout: Layout) -> App { App { layout } }

pub fn App.move_cursor(edit self, east: Int, south: Int) { @cursor = @cursor.moved(east, south) }

pub fn App.cancel(edit self) { @mode = :browsing }
pub fn App.start_fence(edit self) { @mode = :fencing(@cursor) }
pub fn App.start_cut(edit self) { @mode = :cutting(@cursor) }

pub fn App.add_post(edit self) {
  post = @cursor
  @change((edit layout) => layout.add_post(post))
}

pub fn App.remove(edit self) {
  point = @cursor
  @change((edit layout) => layout.remove_at(point))
}

// Finishes what the manager is in the middle of.
pub fn App.confirm(edit self) {
  cursor = @cursor
  match @mode {
    :browsing => {}
    :fencing(start) => {
      @change((edit layout) => layout.add_fence(Line(start, cursor)))
      @mode = if start == cursor { :browsing } else { :fencing(cursor) }
    }
    :cutting(start) => {
      @change((edit layout) => layout.cut(Line(start, cursor)))
      @mode = :browsing
    }
  }
}

pub fn App.undo(edit self) {
  earlier = @history.pop() else {
    @notice = "There's nothing to undo."
    return
  }

  @layout = earlier.value
}

fn App.change(edit self, apply: fn(edit Layout)) {
  var layout = copy @layout
  apply(edit layout)
  if layout != @layout { @history.push(Frozen.of(replace(edit @layout, layout))) }
}
