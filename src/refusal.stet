// Each reason why the output folder may not be replaced, and what the user is told.

pub type Refusal =
  // A file or folder that this program didn't write, or that has been edited since.
  | foreign_file(name: Text)
  | hidden_file_not_kept(name: Text, reason: Text)
  // Something of the user's that's in the stage, and can't be moved back to the output folder.
  | stranded(path: Text)
  // A stage that another user's run made, which this one mustn't clear.
  | others_stage(path: Text)
  | output_is_link
  | output_is_file
  | others_output

// This follows "can't write FOLDER: ".
pub fn Refusal.message(self) -> Text {
  match self {
    :foreign_file(name) => "that would destroy {name}, which isn't as offsets wrote it"
    :hidden_file_not_kept(name, reason) => "the hidden file {name} couldn't be kept: {reason}"
    :stranded(path) =>
      "{path} may hold work of yours, and couldn't be put back. Move it somewhere safe"
    :others_stage(path) => "{path} is from another user's write. Unless that's still running, move that folder aside, or name a new output folder"
    :output_is_link => "it's a link, and only a folder can be replaced"
    :output_is_file => "it's a file, and only a folder can be replaced"
    :others_output => "it belongs to another user, so move that folder aside, or name a new one"
  }
}
