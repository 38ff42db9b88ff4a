#!/bin/sh
# Runs the scripts that take too long for the gate. Start it from the project's top.
set -e
stet build
folder="$(mktemp -d)"
trap 'rm -r "$folder"' EXIT
export PROGRAM="$PWD/tmp/main" PORT=8099 URL=http://127.0.0.1:8099
for script in busy_report busy_plans; do
  DATA="$folder/$script" stet run "slow/$script.stet"
done
