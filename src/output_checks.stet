// Refuses an output that would destroy another file, or has nowhere to go. The lookups can take
// days, so a mistyped output has to be found before them. These checks only read.
import file_details
import io
import unix { FileInfo }

pub type Problem = replaces_input | replaces_checkpoint | is_folder(Path) | no_folder(Path)

Problem is Shown {
  fn text(self) -> LogLine {
    match self {
      :replaces_input => "the output would replace the input"
      :replaces_checkpoint => "the output would replace the checkpoint"
      :is_folder(output) => "{output}: the output is a folder"
      :no_folder(output) => "{output}: the output's folder is missing or isn't a folder"
    }
  }
}

// Call this before opening the checkpoint, so that a run that's refused creates nothing.
pub fn before_checkpoint(output: Path, input: Path) {
  if io.is_same_file(output, input) { fail Problem.replaces_input }

  found = io.stat(output)
  if found?.kind is some(:folder) { fail Problem.is_folder(output) }
  if found is none and not has_folder(output) { fail Problem.no_folder(output) }
}

// Call this once the checkpoint is open, since a new one has no file to compare until then.
pub fn after_checkpoint(output: Path, checkpoint: Path) {
  if io.is_same_file(output, checkpoint) { fail Problem.replaces_checkpoint }
}

// Whether the file that a save would create has a folder to go in. Other faults are left to the
// save.
fn has_folder(output: Path) -> Bool {
  // The limits in package.stet can't allow a link into a missing folder, so that one is `denied`.
  target = file_details.resolve_link(output) catch e {
    return e.reason is not (:missing | :not_folder | :denied)
  }

  // A name that ends in a slash has to be a folder itself.
  if target.display().ends_with("/") { return false }

  // package.stet allows the output but not its folder, so `io.stat` can't be asked about that.
  FileInfo.open_parent(target, :read) is not :failed(:missing | :not_folder)
}
