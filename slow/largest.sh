#!/bin/sh
# The largest comb, a million beats and the longest spring, all at once. It writes 600 MB. Run it in
# an empty folder, with the built program's path in PROGRAM.
set -eu
NOTES=1000000 SPRING=3600 RING=60000 sh "$(dirname "$0")/../test/large.sh"
