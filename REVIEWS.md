# Reviews

## 2027-01-07, of b53529c
Two bugs were found. The program wasn't changed.

### 1. Stations in one borehole get an origin that isn't the best fit, with no mark
The model is one layer, `0,6,3.5`. The stations differ only in elevation:

    station,channel,latitude,longitude,elevation_m
    W1,HHZ,46.0,7.0,0
    W2,HHZ,46.0,7.0,-750
    W3,HHZ,46.0,7.0,-1500

The event has the straight-ray times from a source 5 km from the well and 2 km deep, at 08:15:00:

    W1 HHZ P 2027-01-07T08:15:00.898Z 1
    W1 HHZ S 2027-01-07T08:15:01.539Z 1
    W2 HHZ P 2027-01-07T08:15:00.859Z 1
    W2 HHZ S 2027-01-07T08:15:01.473Z 1
    W3 HHZ P 2027-01-07T08:15:00.837Z 1
    W3 HHZ S 2027-01-07T08:15:01.436Z 1

Run it with `VISUAL="sed -i '1i depth 2'"`.

**Right answer:** both origins are 5 km from the well, on any bearing, and about 2 km deep, with rms 0.000. NOTES.md's rule 5 and the depth ticket both ask for the best fit. The picks can't give the bearing, but they do give the distance, the depth and the time. The program finds that fit if W3's latitude is `46.000001`, which is 11 cm away.

**What it did:** it put both origins directly below the well, and exited with 0. These perfect picks got residuals of up to 0.402 s, which an analyst would go on to "mend".

    old     2027-01-07T08:14:59.999Z   46.0000     7.0000      5.94  0.109
    new     2027-01-07T08:15:00.891Z   46.0000     7.0000      2.00  0.259  depth held as asked

This isn't the very rare miss that rule 5 allows. With the same well at 100 random places, it missed 61 times with the depth free, and all 100 with it held.

### 2. A bad save loses the edits of earlier rounds
These use the example's files and `VISUAL="sh editor"`. In each, the first round moves BRK's S to `05.591`, and the tool reads that sheet and reopens it.

**Right answer:** a draft has `05.591`, and the message names it. NOTES.md's rule 9 says "I never lose an earlier round's edits, unless I delete every pick", and nobody deleted a pick.

**What it did:** it exited with 1, and no file had the edit.

a. With `--review`, the editor fails partway through its second save, as on a full disk. The message says "Your edits are in" a file of 300 bytes that has no picks.

    if grep -q 05.591 "$1"; then truncate -s 300 "$1"; exit 1; fi
    sed -i s/06.191/05.591/ "$1"

b. Without `--review`, the sheet is refused, and then the editor fails and leaves an empty file. The message says "Your edits are in" that empty file.

    if grep -q 05.591 "$1"; then : > "$1"; exit 1; fi
    sed -i "s/06.191/05.591/; s/04.574/01.574/" "$1"

c. Without `--review`, the refused sheet is mended and saved with CR line endings. The message is "the sheet has no picks", though it has all eleven, and there's no draft.

    if grep -q 05.591 "$1"; then vim -es -c "%s/01.574/04.574/" -c "set ff=mac" -c wq "$1"; exit; fi
    sed -i "s/06.191/05.591/; s/04.574/01.574/" "$1"

A review keeps the edits in b and c. Rule 9 came with the review's ticket, so if it's meant for reviews alone, those two are for the owner to decide, and NOTES.md should say so.

### For the owner to decide
Each of these was seen, and none is counted as a bug.
- **Should edits survive a signal while the tool relocates?** A hangup then, as from a dropped connection, loses every round's edits, with no draft. So does Ctrl-C without `--review`. That's a matter of seconds on 10,000 picks, and longer with many layers.
- **Should `--out` be checked again when it's saved?** If it's made a link to the event's file while the editor is open, the event's file is overwritten, and the exit code is 0. That breaks rule 6, but is unlikely to happen by accident.
- **Are models with hundreds of layers in use?** The example's 11 picks took 1 s to locate with 100 layers, 9 s with 200, 15 s with 400 and 76 s with 1,000. An edit locates twice, and a review once more for each sheet with notes.

### What was tried, and held up
- The fit on 4,500 made-up events, three in five with a held depth, against a separate ray tracer and search: tiny, regional and clustered networks, deep sensors, two boreholes, tiny weights, picks a minute out, and up to 250 stations. No rms was over 2 ms worse than that search's. The five misses in AGENTS.md still miss, by 1 to 11 ms.
- Depths at the limits and at interfaces, odd spellings of a depth, and adding, refusing and deleting the line in one review.
- Byte-order marks, CR LF, Latin-1, a doubled sheet, a removed sheet, an empty event, bad CSV rows, the years 1 and 9999, and 10,000 picks.
- Inputs from pipes, `--show` piped into the tool, `--out` as a link, a folder or an input, a closed output, and odd values of `TMPDIR`.
- vim and ed on a terminal, with Ctrl-C, Ctrl-Z and `:cq`, and other signals while the editor was open.
