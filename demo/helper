#!/bin/sh
# The daemon runs this with a helper's name. A real one would start a typesetter with that helper's
# fonts, and may choose a different program for each name.
set -e
exec "${PROGRAM:-tmp/main}" sample-helper "$1" "$(dirname "$0")/$1.json"
