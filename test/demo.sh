#!/bin/sh
# The examples in README.md.
set -e
"$PROGRAM" serve --socket set.sock --run "$(dirname "$0")/../demo/helper" body names > started &
daemon=$!
trap 'kill $daemon; wait $daemon' EXIT
for _ in $(seq 300); do
  if grep -q listening started; then break; fi
  sleep 0.1
done

printf '「𠮷田《よしだ》さん」' | "$PROGRAM" set --socket set.sock > html
test "$(cat html)" = '<span class="body">「</span><span class="names"><ruby>𠮷田<rt>よしだ</rt></ruby>さん</span><span class="body">」</span>'

code=0
printf '𩸽を焼く' | "$PROGRAM" set --socket set.sock 2> errors || code=$?
test $code = 1
test "$(cat errors)" = "can't set \"𩸽\" at byte 0: no helper has U+29E3D"

code=0
printf '𩸽と𩸽\n山《やま\n𠮷田\n' | "$PROGRAM" check --socket set.sock > report || code=$?
test $code = 1
diff - report <<'END'
1:1: can't set "𩸽": no helper has U+29E3D
1:3: can't set "𩸽": no helper has U+29E3D
2:2: ruby needs a 》 on the same line, before any other notation
missing "𩸽" U+29E3D: 2, on line 1
names: line 3
END
