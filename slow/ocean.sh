#!/bin/sh
# Runs the built program, $PROGRAM, with --verify on the ocean of test/ocean.sh, in an empty folder.
# It takes about a quarter of an hour, and 4 GB of memory.
set -eu
. "$(dirname "$0")/../test/ocean_routes.sh"

invent_ocean > sea
expect_usual_route sea --verify
expect_berth_route sea --verify
expect_leaping_route sea --verify
