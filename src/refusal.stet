// Why no move is offered.
import ./geometry { Point }
import ./group { Group }
import ./yard { NotInPen }

pub type Refusal =
  | not_in_pen(NotInPen)
  | occupied(Group)
  | already_there
  | blocked_by(Group)
  | no_way
  | too_narrow(post: Point)
  | cannot_shut_in
  | over_limit(title: Text, limit: Int)

pub Refusal is Shown {
  fn text(self) -> Text {
    match self {
      :not_in_pen(reason) => reason.message
      :occupied(group) => "Group {group.name()} is there."
      :already_there => "They're already there."
      :blocked_by(group) => "Group {group.name()} is in the way. Move them first."
      :no_way => "No gates lead there from inside the yard."
      :too_narrow(post) => "The gap at {post} is too narrow for cattle."
      :cannot_shut_in => "The gates couldn't shut them in there."
      :over_limit(title, limit) => "Pen {title} holds only {limit} head."
    }
  }
}
