# Notes

## Open questions about the spec
- **Where does the old origin come from?** The spec wants an unchanged sheet to give the same origin, and an origin from another locator wouldn't. So an event is just its picks, and the old origin is located from them in the same way as the new one. Every printed change then comes from the edit.
- **Are the corrected picks saved?** The spec only prints. So the event's file is never changed, and the picks are saved only if `--out` names another file.
- **Is an S at exactly the time of its P refused?** The spec says "before", so it's accepted.
- **Should the origin be kept near the network?** The spec sets no limit, so it's the best fit anywhere on Earth. For about 1 in 120 made-up events that's over 1,000 km from the true source, even with many picks, and a nearby source may fit only a few ms worse. The report marks such an origin as doubtful, but doesn't show the nearby one. Searching only within 150 km of the stations would, and would change rule 5.
- **Is a search that very rarely misses good enough for rule 5?** It starts from many places but can't guarantee the best fit, and README.md says how often it has missed. A guarantee would take a different kind of search, and probably a much slower one.
- **Do events that span a leap second matter?** Times are counted without leap seconds. So a pick at `23:59:60` is refused, and picks on either side of one are taken to be a second closer than they were. Getting those right would take a table of leap seconds.

## Rules that must always hold
1. Nothing is relocated from a sheet where a station's S comes before its P, or that names a channel that isn't in the station list.
2. A refused sheet comes back with my edits in it, and with a comment on each offending line and no other.
3. Each printed change is that pick's new residual minus its old one, to the last digit.
4. If I change nothing, the origin stays the same and no residual changes.
5. The origin that I'm shown is the one that fits my picks best.
6. My input files are never changed.

## Other rules
- An S is compared with every P at its station, on any channel and even at weight 0. The comment goes on the S line.
- A pick is known by its station, channel and phase, so changing one of those shows as a drop and an addition. An added pick has no old residual, a dropped one has no new residual, and neither has a change.
- The sheet first opens with no comments, even if the event already breaks a rule. The old origin uses the event's picks as they are, less any on unlisted channels. If that leaves too few, there's no old origin and there are no old residuals.
- An event's file with a malformed or repeated line is a bad input, and the editor doesn't open.
- A refusal's comment runs from `# REFUSED:` to the next `#`, or to the line's end if that was deleted. It's rewritten each time, so a change inside it counts as no change. What's typed after it is kept, as a comment.
- Comments in the event's file aren't copied to the sheet, and those in the sheet aren't copied to `--out`.
- `--out` replaces a file that's there, but is refused if it's one of the inputs. It can't be a named pipe. If it can't be saved, the report is still printed.
- The editor draws on the terminal, if there is one, even when the report is redirected. It reads the tool's standard input, so that a script can drive it.
- The fit minimizes the sum of weight × residual². One phase on two channels of a station is two picks in the fit, but one arrival toward the four that are needed.
- If two sources fit equally well, as often happens with just four arrivals, the origin is the one nearer to the first station to record the event. The report doesn't mention the other.
- The depth stays between the model's top and 800 km, and the report marks one that's held at either. The first layer reaches up to any station above it.
- Codes are case-sensitive ASCII with no space or `#`. Times are kept to the microsecond and begin at the year 1. Weights have at most three decimals, and residuals are rounded to the millisecond.
- To catch wrong units, speeds have to be from 0.01 to 20 km/s with vs below vp, layer tops from -15 to 800 km, and elevations from -15,000 to 9,000 m.
