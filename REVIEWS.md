# Reviews

## 2027-01-07, of b53529c
Two bugs were found. The program wasn't changed.

### 1. Stations in one borehole get an origin that isn't the best fit, with no mark
The model is one layer, `0,6,3.5`. The stations differ only in elevation:

    station,channel,latitude,longitude,elevation_m
    W1,HHZ,46.0,7.0,0
    W2,HHZ,46.0,7.0,-750
    W3,HHZ,46.0,7.0,-1500

The event has the straight-ray times from a source 5 km from the well and 2 km deep, at 08:15:00:

    W1 HHZ P 2027-01-07T08:15:00.898Z 1
    W1 HHZ S 2027-01-07T08:15:01.539Z 1
    W2 HHZ P 2027-01-07T08:15:00.859Z 1
    W2 HHZ S 2027-01-07T08:15:01.473Z 1
    W3 HHZ P 2027-01-07T08:15:00.837Z 1
    W3 HHZ S 2027-01-07T08:15:01.436Z 1

Run it with `VISUAL="sed -i '1i depth 2'"`.

**Right answer:** both origins are 5 km from the well, on any bearing, and about 2 km deep, with rms 0.000. NOTES.md's rule 5 and the depth ticket both ask for the best fit. The picks can't give the bearing, but they do give the distance, the depth and the time. The program finds that fit if W3's latitude is `46.000001`, which is 11 cm away.

**What it did:** it put both origins directly below the well, and exited with 0. These perfect picks got residuals of up to 0.402 s, which an analyst would go on to "mend".

    old     2027-01-07T08:14:59.999Z   46.0000     7.0000      5.94  0.109
    new     2027-01-07T08:15:00.891Z   46.0000     7.0000      2.00  0.259  depth held as asked

This isn't the very rare miss that rule 5 allows. With the same well at 100 random places, it missed 61 times with the depth free, and all 100 with it held.

### 2. A bad save loses the edits of earlier rounds
These use the example's files and `VISUAL="sh editor"`. In each, the first round moves BRK's S to `05.591`, and the tool reads that sheet and reopens it.

**Right answer:** a draft has `05.591`, and the message names it. NOTES.md's rule 9 says "I never lose an earlier round's edits, unless I delete every pick", and nobody deleted a pick.

**What it did:** it exited with 1, and no file had the edit.

a. With `--review`, the editor fails partway through its second save, as on a full disk. The message says "Your edits are in" a file of 300 bytes that has no picks.

    if grep -q 05.591 "$1"; then truncate -s 300 "$1"; exit 1; fi
    sed -i s/06.191/05.591/ "$1"

b. Without `--review`, the sheet is refused, and then the editor fails and leaves an empty file. The message says "Your edits are in" that empty file.

    if grep -q 05.591 "$1"; then : > "$1"; exit 1; fi
    sed -i "s/06.191/05.591/; s/04.574/01.574/" "$1"

c. Without `--review`, the refused sheet is mended and saved with CR line endings. The message is "the sheet has no picks", though it has all eleven, and there's no draft.

    if grep -q 05.591 "$1"; then vim -es -c "%s/01.574/04.574/" -c "set ff=mac" -c wq "$1"; exit; fi
    sed -i "s/06.191/05.591/; s/04.574/01.574/" "$1"

A review keeps the edits in b and c. Rule 9 came with the review's ticket, so if it's meant for reviews alone, those two are for the owner to decide, and NOTES.md should say so.

### For the owner to decide
Each of these was seen, and none is counted as a bug.
- **Should edits survive a signal while the tool relocates?** A hangup then, as from a dropped connection, loses every round's edits, with no draft. So does Ctrl-C without `--review`. That's a matter of seconds on 10,000 picks, and longer with many layers.
- **Should `--out` be checked again when it's saved?** If it's made a link to the event's file while the editor is open, the event's file is overwritten, and the exit code is 0. That breaks rule 6, but is unlikely to happen by accident.
- **Are models with hundreds of layers in use?** The example's 11 picks took 1 s to locate with 100 layers, 9 s with 200, 15 s with 400 and 76 s with 1,000. An edit locates twice, and a review once more for each sheet with notes.

### What was tried, and held up
- The fit on 4,500 made-up events, three in five with a held depth, against a separate ray tracer and search: tiny, regional and clustered networks, deep sensors, two boreholes, tiny weights, picks a minute out, and up to 250 stations. No rms was over 2 ms worse than that search's. The five misses in AGENTS.md still miss, by 1 to 11 ms.
- Depths at the limits and at interfaces, odd spellings of a depth, and adding, refusing and deleting the line in one review.
- Byte-order marks, CR LF, Latin-1, a doubled sheet, a removed sheet, an empty event, bad CSV rows, the years 1 and 9999, and 10,000 picks.
- Inputs from pipes, `--show` piped into the tool, `--out` as a link, a folder or an input, a closed output, and odd values of `TMPDIR`.
- vim and ed on a terminal, with Ctrl-C, Ctrl-Z and `:cq`, and other signals while the editor was open.

## 2027-01-07, a second review, of d928d38
One small bug was found. The program wasn't changed, so the two bugs above are still open.

### 1. A comment that isn't saved as UTF-8 comes back damaged, with no warning
Use the example's files, `--review` and `VISUAL="sh editor"`. The first round adds "qualité médiocre" as an editor that's set to Latin-1 saves it, and the second quits.

    if grep -q 05.591 "$1"; then exit 1; fi
    sed -i s/06.191/05.591/ "$1"
    printf '# qualit\351 m\351diocre\n' >> "$1"

**Right answer:** the comment is kept, or the analyst is told that the sheet isn't UTF-8. README.md says that "your own lines and comments stay as typed". It also lists as proved that only white space and the tool's own comments are taken out of a line. An event's file with such a comment is refused, with "it isn't UTF-8 text".

**What it did:** each `é` became U+FFFD, in the reopened sheet and in the draft, and no file had the comment as typed. Nothing was left of a Russian word in KOI8-R. A refused sheet does the same without `--review`. The picks and the origin aren't affected.

### For the owner to decide
Each of these was seen, and none is counted as a bug. The first two matter most.
- **Should an origin be marked when another, far away, fits as well?** NOTES.md says that the report doesn't mention the other. Of 500 made-up events with four exact arrivals, 67 came out over 1 km from the true source and 30 over 5 km, with rms 0.000 and no mark. A straight row of stations does it with more arrivals too. Take the model `0,6,3.5`, and S0, S1 and S2 at sea level, at latitudes 46.0, 46.1 and 46.2 and longitude 7.0:

      S0 HHZ P 2027-01-07T08:15:02.388Z 1
      S0 HHZ S 2027-01-07T08:15:04.094Z 1
      S1 HHZ P 2027-01-07T08:15:01.908Z 1
      S1 HHZ S 2027-01-07T08:15:03.270Z 1
      S2 HHZ P 2027-01-07T08:15:02.905Z 1
      S2 HHZ S 2027-01-07T08:15:04.980Z 1

  Changing `04.094` to `04.095` moves the origin 16 km, from a depth of 0.00 to 11.23. With `depth 5` in the event, it moves 20 km, from longitude 7.1300 to 6.8700. Every rms is 0.000, and nothing says that the picks can't choose between them.
- **Should an unchanged sheet replace an `--out` that's already there?** Mend BRK's S with `--out fixed.picks`, run the same command again, and close the editor. fixed.picks goes back to the unmended picks, and the exit code is 0. An editor that returns at once, as a graphical one does without its wait option, has that effect before anything is typed, with `--review` too. Running it again is an easy slip, since `fixed.picks --out fixed.picks` is refused.
- **Should the station list be read again for a refused sheet?** If a new station's pick is refused, and the analyst adds its row to the list and closes the sheet, that counts as giving up. The draft has the edits.
- **Should extra CSV columns be ignored in silence?** A `depth_m` column that buries every sensor by 1,000 m leaves the origin as it was. Neither README.md nor NOTES.md says so.
- **Should an event's file with CR endings be a bad input, as a CSV file is?** The example's event, saved that way, reads as one comment. The sheet has no picks, and `--show` says "too few picks to locate" and exits with 0.
- **Are long fibers in use?** With 15 layers, an unchanged sheet of 6,000 picks took 80 s from a straight line of sensors, against 19 s from scattered ones.

### What was tried, and held up
- Exact picks of 2,400 made-up events from a separate ray tracer, with the depth free and then held. No rms was over 1 ms. They had stations at the poles, on one meridian, in a ring, at just two sites, in a mine, on ice, on the sea floor and down a slanting well. Others had slow soil, a slow layer below a fast one, only S picks, a tiny array far from the source, or up to 300 stations.
- 1,100 such events with noise. No held depth fitted over 1 ms better than the free one. The rule for ties held on four arrivals, and on head waves that fit many depths alike.
- 600 random reviews, with shuffled, repeated and commented lines, depth lines, CR LF and saving by a rename. A separate program checked the refusals, the drafts, rules 7 and 8, and the notes' residuals, distances, azimuths, gap, `worst`, `moved` and missing picks.
- Thirteen roundabout paths as `--out`, none of which changed the event's file, and `/dev/stdout`.
- Times before 1970 or with an offset, a pick that's an hour, a day or a year out, and CSV files with a byte-order mark, CR endings or decimal commas.
- Running in the background of a terminal, an editor that survives Ctrl-C or a quit signal, a sheet saved as UTF-16, and a hangup while vim has the second round open, which leaves the edits in the temp folder.
