#!/bin/sh
# Relocates an event on a dense array that straddles the 180th meridian. STATIONS sets its size.
set -eu
count=${STATIONS:-500}

# The layers differ so little that a straight ray predicts the times.
awk 'BEGIN { print "top_km,vp,vs"; for (i = 0; i < 10; i++) print i * 3 "," 6 + i / 1e6 "," 3.5 + i / 1e6 }' > model
awk -v count="$count" 'BEGIN {
  print "station,channel,latitude,longitude,elevation_m" > "stations"
  for (i = 0; i < count; i++) {
    north = 0.4 * sin(i * 1.7); east = 0.4 * cos(i * 2.3); longitude = 180 + east
    printf "S%d,HHZ,%.6f,%.6f,0\n", i, north, (longitude > 180 ? longitude - 360 : longitude) > "stations"
    km = sqrt((north * 110.574 - 11.0574) ^ 2 + (east * 111.319 + 11.1319) ^ 2 + 100)
    printf "S%d HHZ P 2027-01-07T08:15:%06.3fZ 1\n", i, km / 6
    printf "S%d HHZ S 2027-01-07T08:15:%06.3fZ 0.5\n", i, km / 3.5
  }
}' > event

VISUAL="sed -i /^S1[[:space:]]/d" "$PROGRAM" event -s stations -m model > out
grep -q '^new .*T08:15:00.000Z  *0\.1000  *179\.9000  *10\.00  *0\.000$' out || { head -3 out; exit 1; }
[ "$(grep -c dropped out)" = 2 ]
[ "$(wc -l < out)" -eq $((count * 2 + 5)) ]

# Held at its true depth, the origin is the same.
VISUAL="sed -i '1i depth 10'" "$PROGRAM" event -s stations -m model > held
grep -q '^new .*T08:15:00.000Z  *0\.1000  *179\.9000  *10\.00  *0\.000  depth held as asked$' held

# A review of the first edit, with Ctrl-C pressed again and again while the first round is relocated.
cat > editor <<'END'
if grep -q '^# FIT: moved' "$1"; then
  touch reopened
  while [ ! -e stopped ]; do sleep 0.01; done
  cp "$1" last_sheet
else
  sed -i '/^S1[[:space:]]/d' "$1"
  (while [ ! -e reopened ] && kill -INT "$(cat pid)"; do sleep 0.01; done; touch stopped) &
fi
END
VISUAL="sh editor" sh -c 'echo $$ > pid; exec "$PROGRAM" event -s stations -m model --review' > reviewed
cmp out reviewed
[ "$(grep -c ' km, az ' last_sheet)" -eq $((count * 2 - 2)) ]
[ "$(grep -c '^# FIT: no [PS] at S1,' last_sheet)" = 2 ]
