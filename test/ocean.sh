#!/bin/sh
# Runs the built program, $PROGRAM, on an ocean of 80 million cells, by each of its ways of reading.
set -eu
. "$(dirname "$0")/ocean_routes.sh"

invent_ocean > sea
expect_usual_route sea
expect_usual_route sea --threads 1
cat sea | expect_usual_route

# A named pipe can only be opened once.
mkfifo pipe
cat sea > pipe &
expect_usual_route pipe

# An indented row leaves the chart to the plain reader.
sed '100s/^/ /' sea > indented
expect_usual_route indented

expect_berth_route sea
expect_leaping_route sea
