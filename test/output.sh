#!/bin/sh
# Output that can't be written must not look like a finished recall.
[ -w /dev/full ] || { echo "there's no full device to write to" > "$SKIP_FILE"; exit 0; }

echo "a/x -> b/y" > records
for command in "run records a/x" "invent"; do
  "$PROGRAM" $command > /dev/full
  [ $? -eq 1 ] || { echo "$command didn't exit with 1"; exit 1; }
done
