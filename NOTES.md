# Notes

## Open questions about the spec
None.

## Rules that must always hold
1. Nothing is relocated from a sheet where a station's S comes before its P, or that names a channel that isn't in the station list.
2. A refused sheet comes back with my edits in it, and with a comment on each offending line and no other.
3. Each printed change is that pick's new residual minus its old one, to the last digit.
4. If I change nothing, the origin stays the same and no residual changes.
5. The origin that I'm shown is the one that fits my picks best, anywhere on Earth. A search that very rarely misses is good enough. If I hold the depth, it's the best at that depth, and an origin that's marked `depth held as asked` has exactly the depth that I gave.
6. My input files are never changed, and a run with no edit never replaces what I saved before.
7. A sheet's notes describe exactly the picks and the depth line that it opened with, and the origin that I finish on is the last one I was shown.
8. However many rounds I take, the report and `--out` are what one edit straight to my final sheet gives.
9. I never lose an earlier round's edits, unless I delete every pick, the editor reports success on a save that's cut short, or the tool is killed. If the editor fails on a reopened sheet, I'm handed that whole sheet.

## Other rules
Reading the inputs:
- Codes are case-sensitive ASCII with no space or `#`. Weights have at most three decimals.
- Times are kept to the microsecond, begin at the year 1, and are counted without leap seconds. So a pick at `23:59:60` is refused, and picks on either side of one are taken to be a second closer than they were.
- A depth or a weight is read by its value, and is never rounded. So `5.000`, `+5` and `5e0` are all a depth of 5.00.
- A depth line is any line whose first word is `depth`, in lower case, unless it has five columns. So `depth` and `depth 5 km` are depths that can't be read, and a station can be called `depth`.
- An event's file with a malformed or repeated line, or a depth that's out of range, is a bad input. The message for that range has no line number.
- To catch wrong units, speeds have to be from 0.01 to 20 km/s with vs below vp, layer tops from -15 to 800 km, and elevations from -15,000 to 9,000 m.
- In a CSV file, a CR alone doesn't end a line.

The sheet:
- The sheet first opens with no refusals, even if the event already breaks a rule.
- An S is compared with every P at its station, on any channel and even at weight 0. The comment goes on the S line. An S at exactly the time of its P is accepted.
- Each depth line after the first offends, even if it has the same depth or the first can't be read.
- Commenting out every pick is the same as deleting them, even if a valid depth line is left.
- A comment of the tool's runs from `# REFUSED:`, or in a review from `# FIT:`, to the next `#`, or to the line's end if that was deleted. It's rewritten each time, so a change inside it counts as no change. What's typed after it is kept, as a comment. Outside a review, `# FIT:` begins a comment like any other.
- A sheet reopens with its lines as they were typed, but with LF endings.
- The first sheet, `--out` and a draft of the accepted picks are written afresh, without the event's or the sheet's comments. Any depth has two decimals, and is just above the column heading.
- The editor draws on the terminal, if there is one, even when the report is redirected. It reads the tool's standard input, so that a script can drive it. An editor that Ctrl-C ends has failed.

The fit and the report:
- The fit minimizes the sum of weight × residual². One phase on two channels of a station is two picks in the fit, but one arrival toward the four that are needed.
- If two sources fit equally well, the origin is the one nearer to the first station to record the event.
- The model's first layer reaches up to any station above it. A distance is the straight line between two points at sea level.
- A borehole's picks are at one place even if a longitude is written two ways, as -10 and 350 are, or any two at a pole. Sensors that are a centimeter apart aren't. Due north goes on over the pole.
- The old origin uses the event's picks even if an S comes before its P. If those on listed channels are too few, there's no old origin and there are no old residuals.
- A pick is known by its station, channel and phase, so changing one of those shows as a drop and an addition. An added pick has no old residual, a dropped one has no new residual, and neither has a change. The rows are in the sheet's order, with the dropped picks last.
- Residuals are rounded to the millisecond.

Finishing and saving:
- Picks and a depth are the same whatever their order, spelling and comments. That decides whether a review ends, and whether a run had no edit, whatever rounds came between. But a mended sheet always reopens in a review, even with the picks that were last shown.
- After an edit, `--out` replaces a file that's there. With no edit, that file is compared byte for byte, just before the save, so the same picks in another order count as something else. An empty file holds nothing.
- `--out` can't be a named pipe, or one of the inputs, even by a hard link. If it can't be saved, the report is still printed.
- A draft that can't be saved is printed on standard error.

The notes:
- A pick's note ends its line, after two spaces, and a pick on an unlisted channel has none. With no origin, the only note is `too few picks to locate`.
- A pick's distance and azimuth are those of its own channel. An azimuth is rounded to a degree from 0 to 359. The gap is rounded last, so it can be 360.
- `worst` goes by the printed residuals. It's the first in the sheet on a tie, and there's none if the largest score is 0.
- A station lacks a phase if it has no line for it, on any channel and at any weight. Its first row gives its place and elevation. Those notes go nearest first, then by code, then P before S. That order and the limit of 150 km use distances before they're rounded.
- `moved` includes depth, and compares with the last origin that was shown, even if refusals came between.
