#!/bin/sh
# Runs the built program, $PROGRAM, on the example.
set -eu
examples=$(dirname "$0")/../examples

"$PROGRAM" "$examples/bibliography.txt" "$examples/shelf.txt" > from_file
diff "$examples/report.txt" from_file

cat "$examples/shelf.txt" | "$PROGRAM" "$examples/bibliography.txt" - > from_pipe
diff "$examples/report.txt" from_pipe

code=0
"$PROGRAM" "$examples/shelf.txt" "$examples/bibliography.txt" > out 2> err || code=$?
[ "$code" = 1 ] && [ ! -s out ] || { echo "swapped files gave exit code $code"; exit 1; }
grep -q 'shelf.txt:1: expected' err
