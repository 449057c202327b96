// Keeps the analyst's edits when a run ends without them, and words where they are.
import codec
import io

// `unsaved` has the sheet itself, because no file could be written.
pub type Draft = saved(Path) | unsaved(Text)

// Saves edits that would otherwise be lost, in a new file in the temp folder.
pub fn keep(text: Str) -> Draft {
  claim match result {
    :saved(path) => io.save_private(path, text) returned _
    :unsaved(held) => held == text
  }

  path: Path = "{io.temp_folder()}/edits-{codec.hex(Random.bytes(8))}.picks"
  io.save_private(path, text) catch _ { return :unsaved(text) }
  :saved(path)
}

// The sentence that says where to find the edits, if there are any. `left` is a file that a failed
// editor changed. The words take it that an unsaved draft is printed first.
pub fn directions(draft: Draft?, left: Path?) -> Text? {
  match (draft, left) {
    (none, none) => none
    (some(:saved(path)), none) | (none, some(path)) => "Your edits are in {path}"
    (some(:unsaved(_)), none) => "Your edits couldn't be saved, and are printed above"
    (some(reopened), some(path)) => {
      place: Text = match reopened {
        :saved(kept) => "in {kept} (with your earlier edits)"
        :unsaved(_) => "printed above (it couldn't be saved)"
      }

      "The sheet as it reopened is {place}, and what the editor left is in {path}"
    }
  }
}
