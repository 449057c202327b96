// Saves the corrected picks to --out, but never over an input or the analyst's earlier work.
import io
import ./options { Options }
import ./picks { Event }

// Why --out can't be written at all.
pub data Unusable { message: Text }

// Fails if --out is one of the inputs, or if that can't be told.
pub fn check(options: Options) fails Unusable {
  out = options.out else return
  for input in [options.event, options.stations, options.model] {
    is_same = io.is_same_file(out.path(), input.path()) catch e {
      fail Unusable { message: e.unquoted() }
    }

    if is_same {
      fail Unusable { message: "{out.path()}: --out can't be one of the input files" }
    }
  }
}

pub data NotSaved { message: Text }

fn not_saved(reason: Str) -> NotSaved { NotSaved { message: "the picks weren't saved: {reason}" } }

// Saves the edited picks to --out, if it was given.
pub fn save(options: Options, event: Event, edited: Event) fails NotSaved {
  // What's saved to was found to be no input in this very call, so no editor has run since.
  claim before io.save(path, _, _) { is_no_input(path, options) }
  claim never uses programs

  out = options.out else return
  check(options) catch e { fail not_saved(e.message) }

  text = picks.write(edited)
  is_kept = (edited.is_same_as(event) and holds_other_than(out.path(), text)) catch e {
    fail not_saved(e.unquoted())
  }

  if is_kept {
    fail NotSaved {
      message: "--out was kept, since you changed nothing and {out.path()} holds something else",
    }
  }

  io.save(out.path(), text) catch e { fail not_saved(e.unquoted()) }
}

// Whether a file with anything but `text` in it is at `path`. A pipe or a device is never read.
fn holds_other_than(path: Path, text: Str) -> Bool {
  claim if succeeds and not result { has_nothing_to_lose(path, text) }

  file = io.stat(path) else return false
  file.kind == :file and file.size != 0 and (file.size != text.size or io.read(path) != text.bytes)
}

pub spec fn is_no_input(path: Path, options: Options) -> Bool {
  io.is_same_file(path, options.event.path()) returned false
    and io.is_same_file(path, options.stations.path()) returned false
    and io.is_same_file(path, options.model.path()) returned false
}

// Whether the latest look at `path` found no file, an empty one, or one with just these bytes.
pub spec fn has_nothing_to_lose(path: Path, bytes: [u8]) -> Bool {
  (last io.stat(path) returned found
      and if found is some(file) { file.kind != :file or file.size == 0 })
    or (last io.read(path, _) returned held and held == bytes)
}
