#!/bin/sh
# Runs the built program, $PROGRAM, through real files and pipes.
set -eu

printf 'P1 16 2 01100001 01100010 01100011 01100100' > plain.pbm
printf 'P4\n16 2\nabcd' > raw.pbm

"$PROGRAM" pack plain.pbm packed.rdc
"$PROGRAM" unpack packed.rdc restored.pbm
cmp raw.pbm restored.pbm

"$PROGRAM" pack - - < raw.pbm | "$PROGRAM" unpack - - | cmp - raw.pbm

# A damaged file is refused before anything is written.
code=0
head -c 12 packed.rdc | "$PROGRAM" unpack - - > out 2> err || code=$?
test "$code" = 1
test ! -s out
grep -q "it's damaged" err

# The input isn't replaced just because the shell opened it.
cp packed.rdc only.rdc
code=0
"$PROGRAM" redraw - only.rdc < only.rdc 2> err || code=$?
cmp packed.rdc only.rdc
test "$code" = 2

# Nor is a case spoiled by a complaint.
for command in 'info' 'pack --append raw.pbm'; do
  code=0
  "$PROGRAM" $command only.rdc >> only.rdc 2>&1 || code=$?
  cmp packed.rdc only.rdc
  test "$code" = 2
done
