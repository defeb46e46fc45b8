// The text file beside the yard's, which has the last plan that was written down.
import file_changes
import io
import json
import system { Setting }
import ./handout
import ./layout { Layout }

pub type PlanFile { pub readonly path: Path, yard_path: Path }

// A saved yard has the plan's name, or a link with that name leads to one.
pub data YardInTheWay { name: Text }

pub YardInTheWay is Shown {
  fn text(self) -> Text { "it would replace the yard that's kept in {@name}." }
}

// The file with the plan's name holds something else that someone may want.
pub data NotAPlan { name: Text }

pub NotAPlan is Shown {
  fn text(self) -> Text { "{@name} isn't a plan." }
}

pub fn beside(yard_file: Setting) -> PlanFile {
  renamed = yard_file.with_extension("txt") else fail io.error("{yard_file}", :invalid)
  PlanFile { path: "{renamed}", yard_path: "{yard_file}" }
}

// Without its folder.
pub fn PlanFile.name(self) -> Text { "{@path.name() else panic("it ends in .txt")}" }

pub fn PlanFile.write(self, plan: Str) {
  // It only puts the plan in the plan's file, and only in place of what was seen to be no yard.
  claim before file_changes.Snapshot.replace_if_unchanged(replaced, path, data) {
    identical(path, @path) and data == plan.bytes and not holds_a_yard(replaced.bytes)
  }

  // Nothing is ever destroyed but an earlier plan.
  claim before file_changes.Snapshot.replace_if_unchanged(replaced, _, _) {
    if replaced.bytes is some(lost) { lost.is_empty() or handout.starts_as_plan(lost) }
  }

  // Whatever the yard's own file holds, that's never the one.
  claim before file_changes.Snapshot.replace_if_unchanged(_, path, _) {
    path.display() != @yard_path.display()
      and last io.is_same_file(@path, @yard_path) returned false
  }

  claim if succeeds { file_changes.Snapshot.replace_if_unchanged returned _ }
  claim never uses files except [files.read, file_changes.Snapshot.replace_if_unchanged]

  // Reading a pipe or a device might never end, and the screen would freeze.
  if io.stat(@path) is some(found) and found.kind is not (:file | :folder) {
    fail io.error(@path, :not_file)
  }

  current = file_changes.snapshot(@path)
  if @is_the_yards() or holds_a_yard(current.bytes) { fail YardInTheWay { name: @name() } }
  if current.bytes is some(contents)
      and not contents.is_empty()
      and not handout.starts_as_plan(contents) {
    fail NotAPlan { name: @name() }
  }

  current.replace_if_unchanged(@path, plan)
}

// The yard's file may be missing, as it is until the first save, and then only its name can tell.
fn PlanFile.is_the_yards(self) -> Bool {
  @path.display() == @yard_path.display() or io.is_same_file(@path, @yard_path)
}

// A yard from a later version of this program counts too, though it couldn't be opened.
fn holds_a_yard(contents: List<u8>?) -> Bool {
  _ = json.decode<Layout>(contents else return false) catch _ { return false }
  true
}
