// Opens the sheet in the analyst's editor until it's accepted or given up.
import exec
import io
import terminal { NoTerminal }
import user
import ./changes
import ./comments { Mode }
import ./drafts { Draft, keep }
import ./locator { Network, Origin }
import ./notes
import ./picks { Event }
import ./sheet

part editing_terms

pub type Reason =
  | no_editor
  | editor_failed(exec.ExitStatus)
  | file_failed(Text)
  | emptied
  | still_refused

// `left` is a file that the editor changed before it failed. It may have been cut short, so it
// never takes the draft's place.
pub data GaveUp { reason: Reason, draft: Draft? = none, left: Path? = none }

// Returns what's in the first sheet that's accepted, or in a review, in the one that ends it.
pub fn edit_picks(event: Event, network: Network, mode: Mode) -> Event fails GaveUp {
  // What the editor is given. A refused sheet is reopened, unless it would be the very one that was
  // just closed.
  claim before user.any_editor(opened, _, _) { is_next_sheet(opened, event, network, mode) }
  claim before notes.add(given, used, earlier) {
    mode == :review and identical(used, network) and are_notes_due(given, earlier, event, network)
  }

  claim if last user.any_editor(opened, _, _) returned :saved(text)
      and sheet.judge(text, network, mode) is :refused(commented) {
    commented == opened
  }

  // What's returned. It succeeds just when the last sheet that was saved is accepted.
  claim if last_verdict(network, mode) is some(:accepted(edited)) {
    succeeds and result == edited
  } else {
    fails
  }

  claim if succeeds { sheet.is_sound(result.picks, network.stations) }
  claim if succeeds and mode == :review { was_last_shown(result, network) }

  // What's left after giving up. Once a sheet has been reopened, the last such sheet is the draft,
  // whatever else is left, unless the analyst emptied it.
  claim before keep(kept) { is_latest(kept) }
  claim if fails GaveUp { reason, draft, .. } { is_right_draft(draft, reason) }
  claim after user.any_editor returned :draft_left(path, _) {
    fails GaveUp { left, .. } and is_named_unless_empty(path, left)
  }

  var round = match mode {
    :single => Round { text: sheet.write(event) }
    :review => noted_round(sheet.write(event), network, none)
  }

  var is_reopened = false
  loop {
    invariant is_reopened == (user.any_editor.calls.size > 0)
    invariant if is_reopened { is_latest(round.text) }
    invariant if mode == :review { follows_last_notes(round, network) }

    saved = open_editor(round.text) catch e {
      // A reopened sheet holds edits that are nowhere else.
      if is_reopened { fail GaveUp { ..e, draft: keep(round.text) } }
      fail e
    }

    match sheet.judge(saved, network, mode) {
      :accepted(edited) => {
        if mode == :single { return edited }
        if round.located is some(shown) and edited.is_same_as(shown) {
          proof changes.order_is_ignored(network, shown, edited)
          return edited
        }

        round = noted_round(saved, network, round.last_origin)
      }
      :emptied => fail GaveUp { reason: :emptied }
      :refused(commented) => {
        // Without this, an editor that returns at once would be reopened forever. Comparing after
        // the comments are rewritten ignores any change to those, or to the line endings.
        if commented == round.text {
          fail GaveUp { reason: :still_refused, draft: keep(round.text) }
        }

        round = Round { text: commented, last_origin: round.last_origin }
      }
    }

    is_reopened = true
  }
}

// One opening of the editor.
type Round {
  text: Text,
  located: Event? = none,       // the sheet's picks and depth, if it shows their origin
  last_origin: Origin? = none,  // outlasts a refusal, so that the next notes can say what moved
}

fn noted_round(text: Str, network: Network, earlier: Origin?) -> Round {
  noted = notes.add(text, network, earlier)
  Round {
    text: noted.text,
    located: if noted.origin is none { none } else { noted.event },
    last_origin: noted.origin,
  }
}

// An editor that dies while it saves can leave an empty file.
fn has_bytes(path: Path) -> Bool {
  found = io.stat(path) catch _ { return false }
  found is some(file) and file.size > 0
}

fn open_editor(text: Str) -> Text fails GaveUp {
  // Standard output may be the report's file, and the editor has to draw on the terminal.
  terminal.take_over_output(() => run_editor(text)) catch NoTerminal(_) { run_editor(text) }
}

fn run_editor(text: Str) -> Text fails GaveUp {
  outcome = user.any_editor(text, io.temp_folder(), ".picks") catch e {
    fail GaveUp { reason: :file_failed(e.unquoted()) }
  }

  match outcome {
    :saved(edited) => edited
    :no_editor => fail GaveUp { reason: :no_editor }
    :failed(status) => fail GaveUp { reason: :editor_failed(status) }
    :draft_left(path, status) => fail GaveUp {
      reason: :editor_failed(status),
      left: if has_bytes(path) { path } else { none },
    }
  }
}

pub fn Reason.message(self) -> Text {
  match self {
    :no_editor => "set VISUAL or EDITOR to the editor that you use"
    :editor_failed(:exited(code)) => "the editor exited with code {code}"
    :editor_failed(:killed(signal)) => "the editor was ended by signal {signal}"
    :editor_failed(_) => "the editor couldn't be run"
    :file_failed(message) => "the sheet couldn't be passed to or from the editor: {message}"
    :emptied => "the sheet has no picks"
    :still_refused => "the refused sheet was closed with no change"
  }
}
