#!/bin/sh
# The demo prints the report that README.md shows, and its suggestions only on request. It stops at
# a line that isn't JSON.
set -e
work=$(mktemp -d)
trap 'rm -rf "$work"' EXIT
stet build demo/main.stet --dev -o "$work/demo"

sed -n '/^```text$/,/^```$/p' README.md | grep -v '^```' > "$work/shown"
"$work/demo" demo/order.json demo/orders.jsonl > "$work/report"
sed '/^Suggested/,$d' "$work/shown" | diff - "$work/report"
"$work/demo" --suggest demo/order.json demo/orders.jsonl > "$work/advice"
diff "$work/shown" "$work/advice"

printf '{}\n{"quantity":\n' > "$work/cut.jsonl"
status=0
"$work/demo" demo/order.json "$work/cut.jsonl" 2> "$work/log" || status=$?
test "$status" = 1
grep -q '^line 2: ' "$work/log"
