// Giving up, and where the edits are afterward.
import server/scenarios { CommandResult, read_file, run_command, start_command }
import ../editing { GaveUp }
import ../exits
import ../main {
  add_last, command, delay_s, delayed_event, files_named_in, mend, mend_and_slip, mended_event,
  misplace_s, review, shown, slip, with_editor, with_example,
}
import ../picks

test "an emptied sheet or a failed editor cancels" with scenarios {
  (keys, reason) =
    each(("clear", "the sheet has no picks"), ("exit 1", "the editor exited with code 1"))
  with_editor([keys], () => {
    expect run_command(command)
      == CommandResult { exit_code: 1, stderr: "picksheet: {reason}, so nothing was relocated\n" }
  })
}

test "deleting every pick cancels a review, even if its notes are left" with scenarios {
  with_example([mend, each("clear", "\\n => \\n# ")], () => {
    expect run_command(review) == CommandResult {
      exit_code: 1,
      stderr: "picksheet: the sheet has no picks, so there's no report\n",
    }
  })
}

test "giving up on a refused sheet relocates nothing, and keeps the edits" with scenarios {
  (unchanged, failed) =
    ("the refused sheet was closed with no change", "the editor exited with code 1")
  (second, reason, lead, file_count) = each(
    ("", unchanged, "Your edits", 1),
    ("on HHZ => on BHZ", unchanged, "Your edits", 1),  // only our comment
    ("exit 1", failed, "Your edits", 1),
    ("EGG => # EGG\nexit 1", failed, "The sheet as", 2),
  )

  with_editor([misplace_s, second], () => {
    outcome = run_command("{command} -o mended")
    expect read_file("mended") is none
    expect outcome.exit_code == 1 and outcome.stdout == "" and read_file("shown-3") is none
    expect outcome.stderr.starts_with("picksheet: {reason}, so nothing was relocated. {lead}")
    expect files_named_in(outcome.stderr).size == file_count
    expect files_named_in(outcome.stderr).all(text => text.contains("01.800Z  0.500  # REFUSED"))
  })
}

test "closing a refused sheet gives up at once, even if its line ended in a space" with scenarios {
  with_editor(["04.800Z  0.500 => 01.800Z  0.500 "], () => {
    expect run_command(command).exit_code == 1 and read_file("shown-3") is none
  })
}

test "a refused round has no notes, and a failed editor keeps every round's edits" with scenarios {
  keys = ["{mend}\n# station => # checked BRK\\n# station", slip, "exit 1"]
  with_example(keys, () => {
    outcome = run_command("{review} --out fixed.picks")
    expect not shown(3).contains("# FIT:") and shown(3).count("REFUSED") == 1
    expect shown(3).contains("01.574Z  0.500  # REFUSED: this S comes before")
    expect outcome.exit_code == 1 and outcome.stdout == "" and read_file("fixed.picks") is none
    expect files_named_in(outcome.stderr) == [shown(3)]
    expect ["05.591", "01.574", "# checked BRK"].all(part => shown(3).contains(part))
  })
}

test "however a review is given up after a change, a file has the latest edits" with scenarios {
  (second, latest) = each(
    ("exit 1", "04.574"),
    ("04.574 => 04.600\nexit 1", "04.600"),
    ("clear\nexit 1", "04.574"),  // died while it saved
    (slip, "01.574"),             // refused, and then closed with no change
  )

  with_example([mend, second], () => {
    outcome = run_command("{review} --out fixed.picks")
    expect outcome.exit_code == 1 and outcome.stdout == "" and read_file("fixed.picks") is none
    named = files_named_in(outcome.stderr)
    expect ["05.591", latest].all(part => named[named.size - 1].contains(part))
  })
}

test "a file that the editor changed and then failed on is named in the first round"
    with scenarios {
  with_example(["{mend}\nexit 1"], () => {
    outcome = run_command(each(command, review))
    expect outcome.exit_code == 1
    expect files_named_in(outcome.stderr) == [shown(1).replace("06.191", "05.591")]
  })
}

test "a save that fails partway hands over the reopened sheet, and what's left" with scenarios {
  with_example([mend_and_slip, "cut\nexit 1"], () => {
    outcome = run_command(each(command, review))
    expect outcome.exit_code == 1 and outcome.stdout == ""
    expect files_named_in(outcome.stderr) == [shown(2), shown(2).first_bytes(300)]
    expect picks.read_event(shown(2)) == picks.read_event(mended_event.replace("04.574", "01.574"))
  })
}

test "an empty file that a failed editor leaves is never named" with scenarios {
  is_reopened = each(true, false)
  with_example(
    if is_reopened { [mend_and_slip, "clear\nexit 1"] } else { ["clear\nexit 1", ""] },
    () => {
      outcome = run_command(each(command, review))
      expect outcome.exit_code == 1 and outcome.stdout == ""
      expect files_named_in(outcome.stderr) == if is_reopened { [shown(2)] } else { [] }
    },
  )
}

test "on a full disk, the reopened sheet is printed, and what's left is still named" {
  gave_up = GaveUp {
    reason: :editor_failed(:exited(1)),
    draft: :unsaved("sheet"),
    left: "cut.picks",
  }

  expect exits.stop_for(gave_up, :single).report() == 1
  expect Stderr.write.calls.flat_map(call => call.args.bytes) == "sheet\n".bytes
  expect Log.line.calls is [call]
    and "{call.args.s}".ends_with(
      "is printed above (it couldn't be saved), and what the editor left is in cut.picks"
    )
}

test "if the report can't be printed, the edits are kept" with scenarios {
  with_editor([delay_s], () => {
    tool = start_command(command)
    tool.close_output()
    expect tool.wait_for_exit(1m) == 3
    expect tool.stderr().starts_with("picksheet: the report wasn't printed: ")
    expect files_named_in(tool.stderr()) is [draft]
      and picks.read_event(draft) == picks.read_event(delayed_event)
  })
}

test "if the report can't be printed, the draft has the depth" with scenarios {
  with_example([add_last("depth 5")], () => {
    tool = start_command(command)
    tool.close_output()
    expect tool.wait_for_exit(1m) == 3
    expect files_named_in(tool.stderr()) is [draft] and draft.starts_with("depth 5.00\n")
  })
}
