#!/bin/sh
# Tests the output and exit codes of the built program, $PROGRAM. It runs in an empty folder.
set -eu

printf '[states]\non 0\noff 1\n[domains]\nsoc\n  cpu\n' > chip
printf '0 soc on\n0 cpu on\n30 soc off\n40 cpu off\n100 end\n' > trace

"$PROGRAM" chip trace --out out.svg > report
grep -qx 'soc  *30  *70  *100' report
grep -qx '  cpu  *40  *60  *100' report
grep -qx 'soc  *cpu  *1  *10  *30..40  *30..40' report

# The trace can come from a pipe.
cat trace | "$PROGRAM" chip /dev/stdin --out piped.svg | diff report -
cmp out.svg piped.svg

code=0
"$PROGRAM" chip missing --out out.svg 2> error || code=$?
test "$code" = 2
grep -q 'no such file or folder' error

# An input can't be overwritten through a link.
ln -s trace link
code=0
"$PROGRAM" chip trace --out link 2> error || code=$?
test "$code" = 2
grep -q 'would overwrite an input' error
grep -qx '100 end' trace

# A report that can't be written isn't a success.
if [ -w /dev/full ]; then
  code=0
  "$PROGRAM" chip trace --out out.svg > /dev/full 2> error || code=$?
  test "$code" = 3
  grep -q 'the report is incomplete' error
fi
