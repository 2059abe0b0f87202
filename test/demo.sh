#!/bin/sh
# Runs each command that README.md shows after a `$`, and expects it to print just what's shown.
set -e
project=$(dirname "$0")/..
mkdir tmp
ln -s "$PROGRAM" tmp/main

tmp/main serve --socket tmp/set.sock --run "$project/demo/helper" body names > /dev/null &
daemon=$!
trap 'kill $daemon; wait $daemon' EXIT
for _ in $(seq 300); do
  if [ "$(tmp/main status --socket tmp/set.sock 2> /dev/null | grep -c ready)" = 2 ]; then break; fi
  sleep 0.1
done

# An example is indented, and runs from a `$` to the next blank line.
sed -n '/^    \$ /,/^$/s/^    //p' "$project/README.md" > shown
sed -n 's/^\$ //p' shown | while IFS= read -r command; do
  code=0
  sh -c "$command" < /dev/null > output 2> errors || code=$?
  printf '$ %s\n' "$command" >> printed
  awk 1 errors output >> printed  # This ends the last line, if the command didn't.

  name=$(printf '%s\n' "$command" | sed -n 's/.*tmp\/main \(.*\) --socket.*/\1/p')
  echo "${name:-edit}: exit $code, $(awk 'END { print NR }' errors) lines of errors" >> endings
done
diff shown printed

# The page doesn't show exit codes, or which lines went to standard error.
diff - endings <<'END'
status: exit 0, 0 lines of errors
edit: exit 0, 0 lines of errors
check: exit 1, 0 lines of errors
edit: exit 0, 0 lines of errors
set --manuscript --proof: exit 0, 2 lines of errors
edit: exit 0, 0 lines of errors
set --manuscript: exit 0, 0 lines of errors
set: exit 0, 0 lines of errors
set: exit 1, 1 lines of errors
END
