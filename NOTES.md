# Notes

## Open questions about the spec
None.

## Rules that must always hold
1. Nothing is relocated from a sheet where a station's S comes before its P, or that names a channel that isn't in the station list.
2. A refused sheet comes back with my edits in it, and with a comment on each offending line and no other.
3. Each printed change is that pick's new residual minus its old one, to the last digit.
4. If I change nothing, the origin stays the same and no residual changes.
5. The origin that I'm shown is the one that fits my picks best, anywhere on Earth, and at my depth if I hold it. A search that very rarely misses is good enough.
6. My input files are never changed, and a run with no edit never replaces what I saved before.
7. A sheet's notes describe exactly the picks and the depth line that it opened with, and the origin that I finish on is the last one I was shown.
8. However many rounds I take, the report and `--out` are what one edit straight to my final sheet gives.
9. I never lose an earlier round's edits, unless I delete every pick, the editor reports success on a save that's cut short, or the tool is killed. If the editor fails on a reopened sheet, I'm handed that whole sheet.
10. An origin that's marked `depth held as asked` has exactly the depth that I gave.

## Other rules
- An S is compared with every P at its station, on any channel and even at weight 0. The comment goes on the S line. An S at exactly the time of its P is accepted.
- A pick is known by its station, channel and phase, so changing one of those shows as a drop and an addition. An added pick has no old residual, a dropped one has no new residual, and neither has a change.
- The sheet first opens with no refusals, even if the event already breaks a rule. The old origin uses the event's picks as they are, less any on unlisted channels. If that leaves too few, there's no old origin and there are no old residuals.
- An event's file with a malformed or repeated line is a bad input, and the editor doesn't open.
- Commenting out every pick is the same as deleting them, in a review too. Either cancels with no draft, even if a valid depth line is left.
- A refusal's comment runs from `# REFUSED:` to the next `#`, or to the line's end if that was deleted. It's rewritten each time, so a change inside it counts as no change. What's typed after it is kept, as a comment.
- A sheet reopens with LF endings, whichever it was saved with. In a CSV file, a CR alone doesn't end a line.
- Comments in the event's file aren't copied to the sheet, and those in the sheet aren't copied to `--out`.
- The corrected picks are saved only if `--out` is given. After an edit, it replaces a file that's there. It can't be a named pipe, or one of the inputs, even by a hard link. If it can't be saved, the report is still printed.
- A run has no edit if it ends on the event's picks and depth, whatever their order, spelling and comments, and whatever rounds came between. What `--out` holds is then compared byte for byte, just before the save, so the same picks in another order count as something else.
- The editor draws on the terminal, if there is one, even when the report is redirected. It reads the tool's standard input, so that a script can drive it.
- The fit minimizes the sum of weight × residual². One phase on two channels of a station is two picks in the fit, but one arrival toward the four that are needed.
- If two sources fit equally well, as often happens with just four arrivals, the origin is the one nearer to the first station to record the event. The report doesn't mention the other.
- A borehole's picks are at one place even if a longitude is written two ways, as -10 and 350 are, or any two at a pole. Sensors that are a centimeter apart aren't. Due north goes on over the pole.
- A free depth stays between the model's top and 800 km, and the report marks one that's held at either. The first layer reaches up to any station above it.
- Times are counted without leap seconds. So a pick at `23:59:60` is refused, and picks on either side of one are taken to be a second closer than they were.
- Codes are case-sensitive ASCII with no space or `#`. Times are kept to the microsecond and begin at the year 1. Weights have at most three decimals, and residuals are rounded to the millisecond.
- To catch wrong units, speeds have to be from 0.01 to 20 km/s with vs below vp, layer tops from -15 to 800 km, and elevations from -15,000 to 9,000 m.

With a depth line:
- A depth is read as a weight is, by its value. So `5.000`, `+5` and `5e0` all hold it at 5.00, and `5.001` is refused. Nothing is rounded.
- A depth line is any line whose first word is `depth`, in lower case, unless it has five columns. So `depth` and `depth 5 km` are depths that can't be read, and a station can still be called `depth`.
- Each depth line after the first offends, even if it has the same depth or the first can't be read.
- The event's line holds the old origin, and the sheet's holds the new one. Either is marked `depth held as asked` in place of the other two depth marks, and can still be marked as doubtful.
- The first sheet, `--out` and a draft of the accepted picks have the line with two decimals, just above the column heading. A reopened sheet has it as it was typed.
- An event's depth is checked against its range once the model has been read, so that message has no line number.

With `--review` or `--show`:
- A note runs from `# FIT:` to the next `#`, and is cleared as a refusal's comment is. Without `--review`, such text is a comment like any other, and stays.
- The origin's notes come first, a pick's ends its line after two spaces, and those for missing picks come last. A pick on an unlisted channel has none. With no old origin, the only note is `too few picks to locate`.
- A distance is the straight line between two points at sea level, as in the locator. An azimuth is rounded to a degree from 0 to 359. A pick's are those of its own channel.
- The gap is rounded last, so it can be 360. It and `nearest` count only picks with a weight.
- `worst` marks the largest weight × printed residual², the first in the sheet on a tie, and none if that's 0.
- A listed station within 150 km gets a note for each phase that has no line there, on any channel and at any weight. Its first row gives its place and elevation. The order is nearest first, then by code, then P before S. The limit and the order use distances before they're rounded.
- `moved` includes depth, and compares with the last origin that was shown, even if refusals came between.
- A review ends when a sheet that showed an origin is accepted with the same picks and the same held depth or none, in any order and with any comments. A mended sheet always reopens, even with the picks that were last shown.
- The tool itself ignores Ctrl-C during a review. It still reaches the editor, and one that it ends counts as having failed.
