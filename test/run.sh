#!/bin/sh
# Runs the built program, $PROGRAM, on the example.
set -eu
examples=$(dirname "$0")/../examples

"$PROGRAM" "$examples/bibliography.txt" "$examples/shelf.txt" > from_file
diff "$examples/report.txt" from_file

cat "$examples/shelf.txt" | "$PROGRAM" "$examples/bibliography.txt" - > from_pipe
diff "$examples/report.txt" from_pipe

code=0
"$PROGRAM" "$examples/shelf.txt" "$examples/bibliography.txt" > out 2> err || code=$?
[ "$code" = 1 ] && [ ! -s out ] || { echo "swapped files gave exit code $code"; exit 1; }
grep -q 'shelf.txt:1: expected' err

# A report that can't be written mustn't pass for a whole one.
if [ -c /dev/full ]; then
  code=0
  "$PROGRAM" "$examples/bibliography.txt" "$examples/shelf.txt" > /dev/full 2> err || code=$?
  [ "$code" = 3 ] || { echo "a full disk gave exit code $code"; exit 1; }
  grep -q 'the report is incomplete' err
fi
