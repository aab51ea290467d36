#!/bin/sh
# A panic in a caller's change ends the process at once, even inside `tasks.isolated`.
mkdir -p tmp
stet build test/programs/overflow.stet -o tmp/overflow > /dev/null || exit 1

output=$(timeout 5 tmp/overflow 2>&1)
code=$?
case $code:$output in
  *"carried on"*) ;;
  101:*"Overflow at"*) exit 0 ;;
esac

echo "exit code $code $output"
exit 1
