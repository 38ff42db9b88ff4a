#!/bin/sh
# Runs the script that takes too long for the gate. Start it from the project's top.
set -e
stet build
export PROGRAM="$PWD/tmp/main" PORT=8099 URL=http://127.0.0.1:8099 DATA="$(mktemp -d)"
trap 'rm -r "$DATA"' EXIT
stet run slow/busy_report.stet
