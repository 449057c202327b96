# Notes

## Open questions about the spec
- **Where does the old origin come from?** The spec wants an unchanged sheet to give the same origin, and an origin from another locator wouldn't. So an event is just its picks, and the old origin is located from them in the same way as the new one. Every printed change then comes from the edit.
- **Are the corrected picks saved?** The spec only prints. So the event's file is never changed, and the picks are saved only if `--out` names another file.
- **Is an S at exactly the time of its P refused?** The spec says "before", so it's accepted.

## Rules that must always hold
1. Nothing is relocated from a sheet where a station's S comes before its P, or that names a channel that isn't in the station list.
2. A refused sheet comes back with my edits in it, and with a comment on each offending line and no other.
3. Each printed change is that pick's new residual minus its old one, to the last digit.
4. If I change nothing, the origin stays the same and no residual changes.
5. The origin that I'm shown is the one that fits my picks best.
6. My input files are never changed.
