#!/bin/sh
# Checks that no call takes more stack than docs/speed.md says, by the compiler's count of its frames and
# by a measurement.
set -eu

if [ "$(uname -sm)" != "Linux x86_64" ] || ! command -v cc > /dev/null; then
  echo "this needs Linux on x86-64, and a C compiler" > "$SKIP_FILE"
  exit 0
fi

out=tmp/stack
stet build bench/stack.stet --lib c -o $out
cc -O2 -iquote $out bench/stack.c $out/stack_rt.c $out/libstack.a -pthread -o $out/measure
$out/measure > $out/measured.txt

status=0
for call in new encode decode decode_known; do
  stated=$(sed -n "s/^| \`[Cc]ode\.$call\` | \([0-9]*\) KB |.*/\1000/p" docs/speed.md)
  counted=$(sed -n "s|^// $call .* own frames take about \([0-9]*\) bytes.*|\1|p" $out/stack.h)
  measured=$(sed -n "s/^$call //p" $out/measured.txt)
  echo "$call: docs/speed.md gives ${stated:-no} bytes, the compiler $counted, and a run took $measured"
  [ -n "$stated" ] && [ "$counted" -le "$stated" ] && [ "$measured" -le "$stated" ] || status=1
done

exit $status
