// The terms in the claims of `edit_picks`, in the order that they come there.
part of editing

// The editor first gets the event's sheet, and after that only the last one, with its refusals or
// with notes.
spec fn is_next_sheet(opened: Str, event: Event, network: Network, mode: Mode) -> Bool {
  if user.any_editor called {
    last user.any_editor returned :saved(text) and match sheet.judge(text, network, mode) {
      :refused(commented) => opened == commented
      :accepted(_) => mode == :review and has_fresh_notes(opened, text)
      :emptied => false
    }
  } else if mode == :review {
    has_fresh_notes(opened, sheet.write(event))
  } else {
    opened == sheet.write(event)
  }
}

spec fn has_fresh_notes(opened: Str, text: Str) -> Bool {
  last notes.add(given, _, _) returned noted and given == text and opened == noted.text
}

// Notes are made only for the event or for a sheet that was just accepted. Each set is compared
// with the origin of the one before.
spec fn are_notes_due(given: Str, earlier: Origin?, event: Event, network: Network) -> Bool {
  if user.any_editor called {
    last user.any_editor returned :saved(text)
      and given == text
      and sheet.judge(text, network, :review) is :accepted(_)
      and last notes.add returned previous
      and identical(earlier, previous.origin)
  } else {
    given == sheet.write(event) and earlier is none
  }
}

// It's none if the editor's last run saved no sheet.
spec fn last_verdict(network: Network, mode: Mode) -> sheet.Verdict? {
  if last user.any_editor returned :saved(text) { sheet.judge(text, network, mode) } else { none }
}

// Whether the last sheet opened with these picks and this depth, and showed their origin.
spec fn was_last_shown(edited: Event, network: Network) -> Bool {
  last user.any_editor(opened, _, _) returned _
    and last notes.add returned shown
    and opened == shown.text
    and is_permutation(edited.picks, shown.event.picks)
    and edited.depth == shown.event.depth
    and shown.origin is some(origin)
    and identical(origin, network.locate(edited.picks, edited.depth))
}

// Whether this is the last sheet that was judged, with its refusals or its notes.
spec fn is_latest(text: Str) -> Bool {
  (last sheet.judge returned :refused(commented) and text == commented)
    or (last sheet.judge returned :accepted(_)
      and last notes.add returned noted
      and text == noted.text)
}

// A draft is the whole of the last sheet that was reopened. There's none only if no sheet was, or
// if the analyst saved one with no picks.
spec fn is_right_draft(draft: Draft?, reason: Reason) -> Bool {
  is_emptied = last user.any_editor returned :saved(_) and last sheet.judge returned :emptied
  (if reason is :emptied { is_emptied }) and match draft {
    some(named) => last keep(text) returned kept and identical(named, kept) and is_latest(text)
    none => reason is :emptied or (user.any_editor.calls.size == 1 and reason is not :still_refused)
  }
}

// A file that the editor left is named just when it's found to have something in it.
spec fn is_named_unless_empty(path: Path, left: Path?) -> Bool {
  match left {
    some(named) => named == path and has_bytes(path) returned true
    none => has_bytes(path) returned false
  }
}

// Whether the round has the last origin that was noted, and shows it only with those very notes.
spec fn follows_last_notes(round: Round, network: Network) -> Bool {
  last notes.add returned noted
    and identical(round.last_origin, noted.origin)
    and if round.located is some(event) {
      round.text == noted.text
        and event == noted.event
        and noted.origin is not none
        and identical(noted.origin, changes.origin_of(network, event))
    }
}
