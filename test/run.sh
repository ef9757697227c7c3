#!/bin/sh
# Runs the built program, $PROGRAM, on the examples and on very large plans.
set -eu
examples=$(dirname "$0")/../examples

# Checks that the plan's CSV has pages 1 to $2 in order, and that no place is used twice.
check() {
  "$PROGRAM" --csv "$1" > table
  seq "$2" > expected
  sed 1d table | cut -d, -f1 | grep -vx blank | cmp - expected
  test -z "$(cut -d, -f2-5 table | sort | uniq -d)"
  "$PROGRAM" "$1" > sheets
}

# Checks that the plan on standard input is rejected with a message that has $1, and that nothing is
# printed. Any other arguments are options.
check_refusal() {
  message=$1
  shift
  code=0
  "$PROGRAM" "$@" - > printed 2> errors || code=$?
  test "$code" = 1
  test ! -s printed
  grep -q "$message" errors
}

check "$examples/caca-palavras.folds" 33
grep -qx 'Blanks: 1 after page 29, 2 after page 31' sheets
check "$examples/almanaque.folds" 54
check "$examples/passatempo.folds" 36
grep -qx 'Creep: up to 0.61 mm' sheets

# Brackets as deep as they may go, with a section at every level.
cat > deep <<END
pages 4004
fold folio = left over
section $(seq -s ', ' -f 's%g' 1001) = folio
bind $(seq -s ' ' -f 'nest(s%g,' 1000) s1001 $(seq 1000 | sed 's/.*/)/')
END
check deep 4004
grep -qx '  s1001 front: 2002-2003' sheets

# A hundred of the largest sheet, nested.
names=$(seq -s ', ' -f 's%g' 100)
pair='top over, left over'
cat > large <<END
pages 204799
fold largest = $pair, $pair, $pair, $pair, $pair
section $names = largest
bind nest($names)
trim top, right, bottom
color 1-1000
END
check large 204799

# The same on the largest paper. Its 51,200 spine folds all lie inside one another.
cat > sized <<END
size 300 x 300
allowance 2.5
paper huge = 10000 x 10000, gripper 120, thickness 0.005, tumble
$(sed 's/= largest$/& on huge/' large)
END
check sized 204799
grep -qx 'Creep: up to 255.995 mm' sheets
test "$(grep -cx '  Paper huge: needs 9680 x 10000 of 10000 x 10000 mm' sheets)" = 100
grep -q '^102400,s100,.*,44.005,300$' table

# A bleed as wide as the allowance just fits there, and leaves the other columns as they were.
mv table finished
{ cat sized; echo 'bleed 2.5'; } > bled
check bled 204799
cut -d, -f1-11 table | cmp - finished
grep -qx 'Bleed: 2.5 mm' sheets
grep -q '^102400,s100,.*,46.505,305$' table
grep -q '^blank,.*,300,,,,$' table

{ cat sized; echo 'bleed 2.501'; } | check_refusal 'a bleed of 2.501 mm' --csv

# To trim its spine, the knife has to get past the innermost of those folds.
sed 's/^size .*/size 100 x 100/; s/^allowance .*/allowance 51.2/; s/0\.005/0.001/' sized > glued
echo 'trim left' >> glued
check glued 204799

sed 's/^allowance .*/allowance 51.199/' glued |
  check_refusal 'left of section "s100"; the allowance must be more than 51.199 mm'

grep -v '^trim' large | check_refusal 'untrimmed fold'

if [ -w /dev/full ]; then
  code=0
  "$PROGRAM" large > /dev/full 2> errors || code=$?
  test "$code" = 3
fi
