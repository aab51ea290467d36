#!/bin/sh
# With a shortened or reordered list, a program has to get right answers or end with a message.
mkdir -p tmp
stet build test/programs/wrong_list.stet -o tmp/wrong_list > /dev/null || exit 1

failed=0
try() {
  output=$(timeout 5 tmp/wrong_list "$@" 2>&1)
  code=$?
  case $code:$output in
    0: | *:*"must be provided as it is"*) ;;
    *) echo "$*: exit code $code $output"; failed=1 ;;
  esac
}

try first_64
try reversed
exit $failed
