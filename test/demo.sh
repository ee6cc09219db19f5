#!/bin/sh
# The demo prints the report that README.md shows, and its suggestions only on request. It stops at
# a line that isn't JSON, skips a blank one, and prints its usage if it's given no files.
set -e
work=$(mktemp -d)
trap 'rm -rf "$work"' EXIT
stet build demo/main.stet --dev -o "$work/demo"

sed -n '/^## Try the demo$/,/^## /p' README.md > "$work/section"
sed -n '/^```text$/,/^```$/p' "$work/section" | grep -v '^```' > "$work/shown"
"$work/demo" demo/order.json demo/orders.jsonl > "$work/report"
sed '/^Suggested/,$d' "$work/shown" | diff - "$work/report"
"$work/demo" --suggest demo/order.json demo/orders.jsonl > "$work/advice"
diff "$work/shown" "$work/advice"

printf '{}\n{"quantity":\n' > "$work/cut.jsonl"
status=0
"$work/demo" demo/order.json "$work/cut.jsonl" 2> "$work/log" || status=$?
test "$status" = 1
grep -q '^line 2: ' "$work/log"

status=0
"$work/demo" > "$work/out" 2> "$work/log" || status=$?
test "$status" = 2
test ! -s "$work/out"
grep -q '^usage: demo ' "$work/log"

echo '{"maximum": 9}' > "$work/limit.json"
printf '\n5\n\n10\n' > "$work/gaps.jsonl"
"$work/demo" --suggest "$work/limit.json" "$work/gaps.jsonl" > "$work/out"
diff - "$work/out" <<'END'
Covered 2 of 3 goals, with 2 documents (1 invalid).
Uncovered:
  #/maximum: limit reached (9)
Worth keeping:
  line 2: valid, needed for 1 goal
  line 4: invalid, needed for 1 goal
Suggested 1 document, leaving 0 goals unfilled.
From line 2, changed at the top: valid
  9
  for #/maximum: limit reached (9)
END
