#!/bin/sh
# Tests the exit codes of the built program, $PROGRAM. It runs in an empty folder.
set -eu

# Runs a command, saves what it prints in the files out and err, and checks its exit code.
expect_exit() {
  expected_code=$1
  shift
  code=0
  "$@" > out 2> err || code=$?
  if [ "$code" != "$expected_code" ]; then
    echo "$*: expected exit code $expected_code, but got $code: $(cat err)"
    exit 1
  fi
}

expect_text() {
  grep -qF -- "$2" "$1" || { echo "expected '$2' in $1, but got: $(cat "$1")"; exit 1; }
}

# Two clusters of 3 by 3 in each direction. The samples are letters: A is dark, and z is bright.
rim=AAAAAA
middle=AzAAzA
printf 'P5\n6 6\n255\n%s' "$rim$middle$rim$rim$middle$rim" > white.pgm
printf 'P5\n6 6\n255\nabcdefghijklmnopqrstuvwxyz0123456789' > raw.pgm

expect_exit 0 "$PROGRAM" refocus raw.pgm white.pgm --out results --min-brightness 60
expect_text out 'spacing: 3x3'
printf 'P5\n2 2\n255\nhkz2' | cmp - results/views/view-01-01.pgm
cmp results/views/view-01-01.pgm results/refocused.pgm

expect_exit 0 "$PROGRAM" weave --from results --out woven.pgm
cmp raw.pgm woven.pgm

# The results may go beside the inputs, but not over one, even through a link.
expect_exit 0 "$PROGRAM" refocus raw.pgm white.pgm --out .
ln -s results/refocused.pgm link.pgm
expect_exit 2 "$PROGRAM" refocus link.pgm white.pgm --out results
expect_text err 'is where the results go'

# Nor may the woven picture go over a view by another name.
ln -s results/views/view-01-01.pgm view.pgm
expect_exit 2 "$PROGRAM" weave --from results --out view.pgm
ln results/views/view-01-01.pgm hard.pgm
expect_exit 0 "$PROGRAM" weave --from results --out hard.pgm
printf 'P5\n2 2\n255\nhkz2' | cmp - results/views/view-01-01.pgm

# A report of the user's own is spared, even if it's a pipe that nobody writes to.
mkdir mine
mkfifo mine/report.txt
expect_exit 2 timeout 20 "$PROGRAM" refocus raw.pgm white.pgm --out mine
expect_text err 'mine/report.txt may be your own file'
test "$(ls -A mine)" = report.txt

# Any picture may go through any kind of pipe. /dev/fd/3 is how a shell passes <(command).
for pipe in /dev/fd/3 /dev/stdin; do
  cat raw.pgm | expect_exit 0 "$PROGRAM" refocus $pipe white.pgm --out piped 3<&0
  cmp piped/refocused.pgm refocused.pgm
  cat white.pgm | expect_exit 0 "$PROGRAM" refocus raw.pgm $pipe --out piped 3<&0
  cmp piped/refocused.pgm refocused.pgm
done

for pipe in /dev/fd/3 /dev/stdout; do
  "$PROGRAM" weave --from piped --out $pipe 3>&1 | cmp - raw.pgm
done

mkfifo named
timeout 20 sh -c 'cat raw.pgm > named' &
expect_exit 0 "$PROGRAM" refocus named white.pgm --out piped
cmp piped/refocused.pgm refocused.pgm
timeout 20 "$PROGRAM" weave --from piped --out named &
timeout 20 cmp named raw.pgm
wait $!

# A result that's passed by its descriptor is still safe.
expect_exit 2 "$PROGRAM" refocus /dev/fd/3 white.pgm --out piped 3< piped/refocused.pgm
expect_text err 'is where the results go'

# A shot's white picture may be a pipe, but its frames may not, even if nobody writes to one.
cat white.pgm | expect_exit 0 "$PROGRAM" shot raw.pgm --white /dev/stdin --out shot
cmp shot/shot-000001.pgm refocused.pgm
cat raw.pgm | expect_exit 2 "$PROGRAM" shot raw.pgm /dev/stdin --white white.pgm --out shot
expect_text err /dev/stdin
expect_exit 2 timeout 20 "$PROGRAM" shot raw.pgm named --white white.pgm --out shot
expect_text err named

expect_exit 2 "$PROGRAM" shot /dev/fd/3 --white white.pgm --out shot 3< shot/shot-000001.pgm
expect_text err 'is where the results go'

# A shot that can't print its summary isn't left finished.
if [ -w /dev/full ]; then
  expect_exit 3 sh -c '"$PROGRAM" shot raw.pgm --white white.pgm --out shot > /dev/full'
  echo unfinished | cmp - shot/shot.txt
fi

# Nothing is written through a link that leads out of the folder.
cp raw.pgm kept.pgm
ln -s ../kept.pgm shot/shot-000002.pgm
expect_exit 2 "$PROGRAM" shot raw.pgm raw.pgm --white white.pgm --out shot
expect_text err shot-000002.pgm
cmp raw.pgm kept.pgm

expect_exit 2 "$PROGRAM" refocus missing white.pgm --out results
expect_text err 'no such file or folder'

expect_exit 0 "$PROGRAM" --help
expect_text out usage
