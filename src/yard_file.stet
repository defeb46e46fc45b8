// The file that a yard is kept in, as JSON.
import file_changes
import io
import json
import ./layout { Layout }
import ./yard { Yard }

pub type YardFile {
  path: Path,
  // What the file was last seen to hold, or none if it was missing.
  seen: List<u8>?,
  // What we last tried to write. A save that failed may still have got that far.
  written: List<u8>?,
}

// A missing file is an empty yard.
pub fn open(path: Path) -> (YardFile, Yard) {
  seen = file_changes.snapshot(path).bytes
  layout = if seen is some(bytes) { json.decode_saved<Layout>(bytes) } else { Layout {} }
  (YardFile { path, seen, written: seen }, Yard(layout))
}

// Fails, and leaves the file alone, if someone else has changed it.
pub fn YardFile.save(edit self, layout: Layout) {
  // It only replaces what this program read from the file, or tried to write there.
  claim before file_changes.Snapshot.replace_if_unchanged(replaced, _, _) {
    replaced.bytes == old @seen or replaced.bytes == old @written
  }

  // A refusal doesn't make someone else's file ours, for the next try to replace.
  claim @seen == old @seen or @seen == old @written or @seen == @written
  claim @written == old @written or @written == contents(layout)

  claim before file_changes.Snapshot.replace_if_unchanged(_, _, data) { data == contents(layout) }
  claim if succeeds { file_changes.Snapshot.replace_if_unchanged returned _ }
  claim never uses files except [file_changes.snapshot, file_changes.Snapshot.replace_if_unchanged]

  current = file_changes.snapshot(@path)
  if current.bytes != @seen and current.bytes != @written { fail io.error(@path, :changed) }

  bytes = contents(layout)
  (@seen, @written) = (current.bytes, bytes)
  current.replace_if_unchanged(@path, bytes)
  @seen = bytes
}

fn contents(layout: Layout) -> List<u8> { "{json.pretty(json.encode(layout))}\n".into_bytes() }
