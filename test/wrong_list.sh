#!/bin/sh
# With a shortened or reordered list, a program has to get right answers or end with a message.
mkdir -p tmp
stet build test/programs/wrong_list.stet -o tmp/wrong_list > /dev/null || exit 1

failed=0
try() {
  output=$(timeout 5 tmp/wrong_list "$@" 2>&1)
  code=$?
  case $code:$output in
    0: | 101:*"must be provided as it is"*) ;;
    *) echo "$*: exit code $code $output"; failed=1 ;;
  esac
}

for mistake in first_1 first_64 no_first no_last reversed swapped; do
  for call in get put get_many update_many submit move walk sweep size entries; do
    for initial_shards in 1 64 128; do try $mistake $call $initial_shards; done
  done
done

exit $failed
