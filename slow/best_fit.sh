#!/bin/sh
# Checks the locator on all 1,600 made-up events, of which the gate has time for 480.
set -eu
cd "$(dirname "$0")/.."
stet run test/best_fit.stet -- all
