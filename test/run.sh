#!/bin/sh
# Runs the built program, $PROGRAM, in an empty folder.
set -eu

# Checks that the report in `out` has rows, and that every one of them matches the pattern.
expect_rows() {
  sed '1,/^strategy /d' out > rows
  if [ ! -s rows ] || grep -Ev -- "$1" rows; then
    echo "expected every row to match '$1' in:"
    cat out
    exit 1
  fi
}

# A healthy office duplicates nothing.
"$PROGRAM" > out
expect_rows '^[a-z]+ +300/300 +0 +0 +0\.0% +0 +[0-9]+ +8/8$'

# With no network at all, each of the 8 computers renders every map.
"$PROGRAM" --loss 100 > out
expect_rows ' 300/300 +2100 +[0-9]+ +700\.0% .* 8/8$'

# A job far larger than a newspaper's gets through a bad day, and in the same way twice.
bad_day='--maps 2000 --computers 40 --delay 3 --loss 20 --crash 0@100 --crash 7@50-400
  --split all@0-150 --split 1,2,3/4,5@100-600'
"$PROGRAM" $bad_day > out
expect_rows ' 2000/2000 .* 39/40$'
"$PROGRAM" $bad_day | diff out -

# So does one with a drive, where computer 7 holds maps through a crash and 0 dies holding some.
"$PROGRAM" $bad_day --drive 4 > out
expect_rows ' 2000/2000 .* 39/40$'
"$PROGRAM" $bad_day --drive 4 | diff out -

# The drive's own computer is dead, so nothing is finished until the others' long wait is over.
"$PROGRAM" --drive 0 --crash 0@0 --split 0@0-100000 > out
expect_rows ' 300/300 .* 100000 +7/8$'

# With every map assigned to one computer, the shares are evened out in nearly every division.
every_map=$(awk 'BEGIN { for (map = 1999; map > 0; map--) printf "%d,", map; print 0 }')
"$PROGRAM" --maps 2000 --computers 40 --assign "7:$every_map" > out
expect_rows ' 2000/2000 +0 +0 +0\.0% +0 +[0-9]+ +40/40$'
"$PROGRAM" $bad_day --drive 4 --assign "7:$every_map" > out
expect_rows ' 2000/2000 .* 39/40$'

# A report that can't be written is an error, and not a silent success.
if [ -w /dev/full ]; then
  code=0
  "$PROGRAM" > /dev/full 2> errors || code=$?
  if [ "$code" != 3 ] || ! grep -q '^mapdesk: the output is incomplete' errors; then
    echo "expected exit code 3 and a message for a full disk, but got $code and:"
    cat errors
    exit 1
  fi
fi

# The longest delay and the longest outage together leave many messages on their way for ages.
ages=72057594037927936
"$PROGRAM" --maps 100 --delay $ages --crash 1@0-$ages --strategy same > out
expect_rows ' 100/100 .* 8/8$'
