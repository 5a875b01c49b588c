#!/bin/sh
set -e
# Builds the library for C, and runs the caller's tests. It runs in the package's folder.

stet build --lib c hebdate.stet -o dist/c
for program in datelist tests; do
  cc -O2 -Wall -Wextra -Werror -iquote dist/c "hosts/c/$program.c" dist/c/libhebdate.a -pthread \
    -o "dist/$program"
done

dist/tests

expect_status() {
  wanted=$1
  shift
  status=0
  "$@" > dist/output.txt || status=$?
  [ "$status" = "$wanted" ] || { echo "$* ended with $status, not $wanted" >&2; exit 1; }
}

expect_status 1 dist/datelist < hosts/c/sample.txt
diff hosts/c/sample.expected dist/output.txt

echo 3/4/1985 | expect_status 0 dist/datelist --day-first
grep -q '12 Nisan 5745' dist/output.txt
echo 3/4/1985 | expect_status 0 dist/datelist --month-first
grep -q '11 Adar 5745' dist/output.txt
expect_status 2 dist/datelist --sideways < /dev/null

# A list from Windows may begin with a byte-order mark, and then a blank line.
mark=$(printf '\357\273\277')
printf '%s\r\n15 Nisan 5787\n' "$mark" | expect_status 0 dist/datelist
[ "$(cut -f 1,2 dist/output.txt)" = "$(printf '2\t15 Nisan 5787')" ]

# Whatever a list begins with, the mark changes neither its rows nor its status.
for first in '' ' ' '\t \r' '1 Av 5787' '1 Av' '-0500-01-07' '\000' '\357\273'; do
  for rest in '' '\n' '\r\n\n15 Nisan 5787\n' '\n30 Kislev 5784\n'; do
    printf -- "$first$rest" > dist/plain.txt
    printf -- "$mark$first$rest" > dist/marked.txt
    plain_status=0
    dist/datelist < dist/plain.txt > dist/plain.expected || plain_status=$?
    expect_status $plain_status dist/datelist < dist/marked.txt
    diff dist/plain.expected dist/output.txt
  done
done
