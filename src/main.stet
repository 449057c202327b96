// picksheet EVENT --stations FILE --model FILE [--out FILE] [--review] [--show]
import cli
import io
import sockets
import user
import ./changes
import ./comments { Mode }
import ./drafts { Draft }
import ./editing
import ./exits { Stop }
import ./inputs { Inputs }
import ./locator
import ./notes
import ./options { Options }
import ./out_file { has_nothing_to_lose, is_no_input }
import ./picks
import ./report
import ./sheet

// `compare` has to be given a sound sheet, and nothing else may relocate but a sheet's notes.
claim never uses locator.Network.locate except [changes.compare, notes.add]
claim never uses notes.add except [editing.edit_picks, show]

// Only `out_file.save` saves to a file that the analyst named. The others are new files in the
// temp folder.
claim never uses files except [files.read, io.save, io.save_private, user.any_editor]
claim never uses io.save_private except [drafts.keep, user.any_editor]
claim never uses io.save except [out_file.save]
claim never uses out_file.save except [run]

fn run(options: Options) {
  // The editor gets the event's picks, and what's relocated is what came back from it.
  claim before editing.edit_picks(event, network, mode) {
    inputs.read_event(options.event) returned event
      and (last inputs.read_network returned given and identical(given, network))
      and (mode == :review) == options.review
      and if event.depth is some(km) { network.model.can_hold(km) }
  }

  claim before changes.compare(network, event, edited) {
    inputs.read_event(options.event) returned event
      and (last inputs.read_network returned given and identical(given, network))
      and editing.edit_picks returned edited
  }

  // Nothing is printed but that comparison's report, and it's printed even if the save fails.
  claim never uses Stdout except [io.write_stdout]
  claim before io.write_stdout(printed) {
    io.write_stdout never called
      and last changes.compare returned comparison
      and last inputs.read_network returned network
      and printed == report.write(comparison, network.model).bytes
  }

  claim (io.write_stdout called) == (editing.edit_picks returned _)
  claim if succeeds { io.write_stdout returned _ }

  // Only the edited picks are saved, only to --out, and only if that's none of the inputs.
  claim before io.save(path, bytes, _) {
    options.out is some(out)
      and path == out.path()
      and is_no_input(path, options)
      and last editing.edit_picks returned edited
      and bytes == picks.write(edited).bytes
  }

  // A run with no edit never replaces what was saved before.
  claim before io.save(path, bytes, _) {
    last editing.edit_picks(event, _, _) returned edited
      and if is_permutation(edited.picks, event.picks) and edited.depth == event.depth {
        has_nothing_to_lose(path, bytes)
      }
  }

  // An --out that's an input is found before the analyst has done any work.
  claim before editing.edit_picks(_, _, _) {
    if options.out is some(out) { is_no_input(out.path(), options) }
  }

  claim if succeeds and options.out is not none { io.save returned _ }

  // Accepted edits are never lost: they end up in the report, in --out or in a draft.
  claim after editing.edit_picks returned edited {
    io.write_stdout returned _ or io.save returned _ or drafts.keep(picks.write(edited)) returned _
  }

  Inputs { event, network } = inputs.read(options)
  out_file.check(options) catch e { fail Stop { exit: :bad_setup, message: e.message } }

  // The claim that the editor doesn't open for such an --out rests on this.
  prove if options.out is some(out) { is_no_input(out.path(), options) }

  mode: Mode = if options.review { :review } else { :single }
  edited = editing.edit_picks(event, network, mode) catch e { fail exits.stop_for(e, mode) }
  comparison = changes.compare(network, event, edited)

  var faults = List<Text>(), draft: Draft? = none
  out_file.save(options, event, edited) catch e { faults.push(e.message) }

  is_saved = options.out is not none and faults.is_empty()
  io.write_stdout(report.write(comparison, network.model)) catch e {
    faults.push("the report wasn't printed: {e.unquoted()}")
    if not is_saved { draft = drafts.keep(picks.write(edited)) }
  }

  if not faults.is_empty() {
    fail Stop { exit: :not_written, message: faults.join(", and "), draft }
  }
}

// Prints the event's sheet with its notes.
fn show(options: Options) {
  claim never uses programs
  claim before notes.add(text, _, _) {
    last inputs.read_event(options.event) returned event and text == sheet.write(event)
  }

  claim before io.write_stdout(printed) {
    last notes.add returned noted and printed == noted.text.bytes
  }

  Inputs { event, network } = inputs.read(options)
  noted = notes.add(sheet.write(event), network)
  io.write_stdout(noted.text) catch e {
    fail Stop { exit: :not_written, message: "the sheet wasn't printed: {e.unquoted()}" }
  }
}

fn exit_code_of(options: Options) -> u8 {
  (if options.show { show(options) } else { run(options) }) catch stop { return stop.report() }

  0
}

fn main() -> u8 {
  options = cli.read<Options>("picksheet") catch e { return cli.report(e) }
  if not options.review { return exit_code_of(options) }

  // While a review relocates, the edits of all of its rounds are only in memory.
  sockets.ignore_signals([:int], () => exit_code_of(options))
}
