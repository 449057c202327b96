// Opens the sheet in the analyst's editor until it's accepted or given up.
import exec
import io
import terminal { NoTerminal }
import user
import ./changes
import ./drafts { Draft, keep }
import ./locator { Network, Origin }
import ./notes
import ./picks { Event }
import ./sheet { Mode }

pub type Reason =
  | no_editor
  | editor_failed(exec.ExitStatus)
  | file_failed(Text)
  | emptied
  | still_refused

// `left` is a file that the editor changed before it failed. It may have been cut short, so it
// never takes the draft's place.
pub data GaveUp { reason: Reason, draft: Draft? = none, left: Path? = none }

// Returns what's in the first sheet that's accepted, or in a review, in the one that ends it.
pub fn edit_picks(event: Event, network: Network, mode: Mode) -> Event fails GaveUp {
  claim if succeeds { sheet.is_sound(result.picks, network.stations) }

  // It succeeds just when the last sheet that was saved is accepted, and with what's in that sheet.
  claim succeeds
    == (last user.any_editor returned :saved(text)
      and sheet.judge(text, network, mode) is :accepted(_))
  claim if succeeds {
    last user.any_editor returned :saved(text)
      and sheet.judge(text, network, mode) == :accepted(result)
  }

  // The editor first gets the event's sheet, and after that only the last one, with its refusals
  // or with notes.
  claim before user.any_editor(opened, _, _) {
    if user.any_editor called {
      last user.any_editor returned :saved(text) and match sheet.judge(text, network, mode) {
        :refused(commented) => opened == commented
        :accepted(_) => mode == :review and has_fresh_notes(opened, text)
        :emptied => false
      }
    } else if mode == :review {
      has_fresh_notes(opened, sheet.write(event))
    } else {
      opened == sheet.write(event)
    }
  }

  // Notes are made only in a review, for the event or for a sheet that was just accepted. Each set
  // is compared with the origin of the one before.
  claim before notes.add(given, used, earlier) {
    mode == :review
      and identical(used, network)
      and if user.any_editor called {
        last user.any_editor returned :saved(text)
          and given == text
          and sheet.judge(text, network, mode) is :accepted(_)
          and last notes.add returned previous
          and identical(earlier, previous.origin)
      } else {
        given == sheet.write(event) and earlier is none
      }
  }

  // A review ends on the picks and the depth that its last sheet opened with, and on the origin
  // that it showed.
  claim if succeeds and mode == :review {
    last user.any_editor(opened, _, _) returned _
      and last notes.add returned shown
      and opened == shown.text
      and is_permutation(result.picks, shown.event.picks)
      and result.depth == shown.event.depth
      and shown.origin is some(origin)
      and identical(origin, network.locate(result.picks, result.depth))
  }

  // A refused sheet is reopened, unless it would be the very one that was just closed.
  claim if last user.any_editor(opened, _, _) returned :saved(text)
      and sheet.judge(text, network, mode) is :refused(commented) {
    commented == opened
  }

  // Once a sheet has been reopened, giving up leaves a draft, unless the analyst emptied the sheet.
  claim if fails GaveUp { reason, draft: none, .. } {
    reason is :emptied or (user.any_editor.calls.size == 1 and reason is not :still_refused)
  }

  claim if fails GaveUp { reason: :emptied, .. } { last sheet.judge returned :emptied }

  // If the editor fails on a reopened sheet, that whole sheet is the draft, whatever else is left.
  claim user.any_editor.calls.size == 1
    or last user.any_editor returned :saved(_)
    or (fails GaveUp { draft: some(draft), .. }
      and last keep(text) returned kept
      and identical(draft, kept)
      and is_latest(text))

  // A file that the editor left is named just when it's found to have something in it.
  claim after user.any_editor returned :draft_left(path, _) {
    fails GaveUp { left, .. } and match left {
      some(named) => named == path and has_bytes(path) returned true
      none => has_bytes(path) returned false
    }
  }

  // A draft is the last sheet that was reopened.
  claim if fails GaveUp { draft: some(draft), .. } {
    last keep returned kept and identical(kept, draft)
  }

  claim before keep(kept) { is_latest(kept) }

  var round = match mode {
    :single => Round { text: sheet.write(event) }
    :review => noted_round(sheet.write(event), network, none)
  }

  var is_reopened = false
  loop {
    invariant is_reopened == (user.any_editor.calls.size > 0)
    invariant if is_reopened { is_latest(round.text) }
    invariant if mode == :review { follows_last_notes(round, network) }

    saved = open_editor(round.text) catch e {
      // A reopened sheet holds edits that are nowhere else.
      if is_reopened { fail GaveUp { ..e, draft: keep(round.text) } }
      fail e
    }

    match sheet.judge(saved, network, mode) {
      :accepted(edited) => {
        if mode == :single { return edited }
        if round.located is some(shown) and edited.is_same_as(shown) {
          proof changes.order_is_ignored(network, shown, edited)
          return edited
        }

        round = noted_round(saved, network, round.last_origin)
      }
      :emptied => fail GaveUp { reason: :emptied }
      :refused(commented) => {
        // Without this, an editor that returns at once would be reopened forever. Comparing after
        // the comments are rewritten ignores any change to those, or to the line endings.
        if commented == round.text {
          fail GaveUp { reason: :still_refused, draft: keep(round.text) }
        }

        round = Round { text: commented, last_origin: round.last_origin }
      }
    }

    is_reopened = true
  }
}

// One opening of the editor.
type Round {
  text: Text,
  located: Event? = none,       // the sheet's picks and depth, if it shows their origin
  last_origin: Origin? = none,  // outlasts a refusal, so that the next notes can say what moved
}

fn noted_round(text: Str, network: Network, earlier: Origin?) -> Round {
  noted = notes.add(text, network, earlier)
  Round {
    text: noted.text,
    located: if noted.origin is none { none } else { noted.event },
    last_origin: noted.origin,
  }
}

// Whether the round has the last origin that was noted, and shows it only with those very notes.
spec fn follows_last_notes(round: Round, network: Network) -> Bool {
  last notes.add returned noted
    and identical(round.last_origin, noted.origin)
    and if round.located is some(event) {
      round.text == noted.text
        and event == noted.event
        and noted.origin is not none
        and identical(noted.origin, changes.origin_of(network, event))
    }
}

// Whether this is the last sheet that was judged, with its refusals or its notes.
spec fn is_latest(text: Str) -> Bool {
  (last sheet.judge returned :refused(commented) and text == commented)
    or (last sheet.judge returned :accepted(_)
      and last notes.add returned noted
      and text == noted.text)
}

spec fn has_fresh_notes(opened: Str, text: Str) -> Bool {
  last notes.add(given, _, _) returned noted and given == text and opened == noted.text
}

// An editor that dies while it saves can leave an empty file.
fn has_bytes(path: Path) -> Bool {
  found = io.stat(path) catch _ { return false }
  found is some(file) and file.size > 0
}

fn open_editor(text: Str) -> Text fails GaveUp {
  // Standard output may be the report's file, and the editor has to draw on the terminal.
  terminal.take_over_output(() => run_editor(text)) catch NoTerminal(_) { run_editor(text) }
}

fn run_editor(text: Str) -> Text fails GaveUp {
  outcome = user.any_editor(text, io.temp_folder(), ".picks") catch e {
    fail GaveUp { reason: :file_failed(e.unquoted()) }
  }

  match outcome {
    :saved(edited) => edited
    :no_editor => fail GaveUp { reason: :no_editor }
    :failed(status) => fail GaveUp { reason: :editor_failed(status) }
    :draft_left(path, status) => fail GaveUp {
      reason: :editor_failed(status),
      left: if has_bytes(path) { path } else { none },
    }
  }
}

pub fn Reason.message(self) -> Text {
  match self {
    :no_editor => "set VISUAL or EDITOR to the editor that you use"
    :editor_failed(:exited(code)) => "the editor exited with code {code}"
    :editor_failed(:killed(signal)) => "the editor was ended by signal {signal}"
    :editor_failed(_) => "the editor couldn't be run"
    :file_failed(message) => "the sheet couldn't be passed to or from the editor: {message}"
    :emptied => "the sheet has no picks"
    :still_refused => "the refused sheet was closed with no change"
  }
}
