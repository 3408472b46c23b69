#!/bin/sh
# Checks the answers of the vector code for an x86-64 that has no AVX2. Stet has no flag to choose
# that version, so a debugger overrides what the program finds when it asks about its processor.
set -eu

if [ "$(uname -m)" != x86_64 ] || ! gdb -nx -batch -ex run /bin/true > /dev/null 2>&1; then
  echo "this needs an x86-64 on which gdb can run a program" > "$SKIP_FILE"
  exit 0
fi

stet build test/fixed_answers.stet -o tmp/without_avx2
oldest_kernel=$(nm tmp/without_avx2 | grep -o 'kernel\.kernel.*_v2$')

# It stops once in that version of the kernel, or else the last `continue` fails.
cat > tmp/without_avx2.gdb <<END
tbreak find_level
run
finish
set \$rax = 0
tbreak *'$oldest_kernel'
continue
continue
quit \$_exitcode
END
gdb -nx -batch -x tmp/without_avx2.gdb tmp/without_avx2
