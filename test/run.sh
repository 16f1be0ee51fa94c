#!/bin/sh
# Runs the built program, $PROGRAM, on real files, up to the longest that the format can hold.
set -e

expect_text() {
  grep -qF -- "$2" "$1" || { echo "expected '$2' in $1, but got: $(head "$1")"; exit 1; }
}

expect_exit() {
  expected=$1
  shift
  code=0
  "$PROGRAM" "$@" > out 2> err || code=$?
  [ "$code" = "$expected" ] || { echo "$*: expected $expected, but got $code: $(head err)"; exit 1; }
}

# 65,535 frames: 1,000 appearances of a clip, under 1,000 overlapping texts and 100 drifting layers
# with 1,000 keyframes each.
awk 'BEGIN {
  printf "{\"fps\": 30, \"timelines\": [{\"name\": \"ad\", \"frames\": 65535, \"tracks\": ["
  for (layer = 0; layer < 100; layer++) {
    printf "%s{\"layer\": \"%d\", \"property\": \"x\", \"keyframes\": [", layer ? "," : "", layer
    for (i = 0; i < 1000; i++)
      printf "%s{\"frame\": %d, \"value\": %d, \"ease\": \"ease_in\"}", i ? "," : "", i * 65 + 30 + layer % 5, i
    printf "]}"
  }
  printf "], \"clips\": ["
  for (i = 0; i < 1000; i++)
    printf "%s{\"layer\": \"%d\", \"clip\": \"logo\", \"start\": %d}", i ? "," : "", i, i * 65
  printf "], \"texts\": ["
  for (i = 0; i < 1000; i++)
    printf "%s{\"layer\": \"t\", \"words\": \"line %d\", \"start\": %d, \"end\": %d, \"minimum\": %d}",
      i ? "," : "", i, i * 65 + 10, i * 65 + 110, 30 + i % 20
  printf "]}, {\"name\": \"logo\", \"frames\": 60,"
  printf "\"protected\": [{\"name\": \"spin\", \"start\": 0, \"end\": 8}], \"tracks\": [{\"layer\": \"l\","
  printf "\"property\": \"scale\", \"keyframes\": [{\"frame\": 0, \"value\": 0}, {\"frame\": 16, \"value\": 100}]}]}]}"
}' > long.json
expect_exit 0 pack long.json long.anim

expect_exit 1 fit long.anim 6s short.anim
expect_text err 'protected "spin" in logo'
[ ! -e short.anim ]

# The shortest length that the refusal names is possible, and one frame less isn't.
shortest=$(sed -n '1s/.*the shortest possible is \([0-9]*\) frames.*/\1/p' err)
expect_exit 1 fit long.anim $((shortest - 1)) short.anim
for frames in "$shortest" 30000 60000; do
  expect_exit 0 fit long.anim "$frames" short.anim
  expect_exit 0 unpack short.anim
  expect_text out "\"frames\": $frames,"
done

# A result can be retimed in its turn.
expect_exit 0 fit short.anim 65535 again.anim

# The same with 100 scenes, each of which cuts through every layer, and through clips and texts.
{
  sed 's/}$//' long.json
  awk 'BEGIN {
    printf ", \"optional\": ["
    for (i = 0; i < 100; i++)
      printf "%s{\"name\": \"s%d\", \"start\": %d, \"end\": %d}", i ? "," : "", i, i * 650 + 12, i * 650 + 440
    printf "]}"
  }'
} > scenes.json
expect_exit 0 pack scenes.json scenes.anim
expect_exit 1 fit --keep s7 scenes.anim 6s cut.anim
expect_text err "That's with 99 scenes dropped"
shortest=$(sed -n '1s/.*the shortest possible is \([0-9]*\) frames.*/\1/p' err)
expect_exit 0 fit --keep s7 scenes.anim "$shortest" cut.anim
expect_exit 0 unpack cut.anim
expect_text out "\"frames\": $shortest,"
expect_exit 0 fit cut.anim "$shortest" again.anim --drop s7

# The same with every ease linear, and --smooth. These drifts have keyframes every 65 frames, so the
# scenes are made short enough to fall between two.
{
  sed 's/}$//; s/ease_in/linear/g' long.json
  awk 'BEGIN {
    printf ", \"optional\": ["
    for (i = 0; i < 100; i++)
      printf "%s{\"name\": \"s%d\", \"start\": %d, \"end\": %d}", i ? "," : "", i, i * 650 + 40, i * 650 + 60
    printf "]}"
  }'
} > drifts.json
expect_exit 0 pack drifts.json drifts.anim
expect_exit 1 fit --smooth drifts.anim 6s smooth.anim
shortest=$(sed -n '1s/.*the shortest possible is \([0-9]*\) frames.*/\1/p' err)
expect_exit 0 fit --smooth drifts.anim "$shortest" smooth.anim
expect_text out 'Dropped scenes'
expect_exit 0 unpack smooth.anim
if grep -q '"hold"' out; then echo "a drift was held at a cut"; exit 1; fi

# 160 pairs of like moves, the second of each under a text that another overlaps. Each gets half.
awk 'BEGIN {
  printf "{\"fps\": 25, \"timelines\": [{\"name\": \"ad\", \"frames\": 64000, \"clips\": ["
  for (i = 0; i < 160; i++)
    printf "%s{\"layer\": \"c\", \"clip\": \"swing\", \"start\": %d}", i ? "," : "", i * 400
  printf "]}, {\"name\": \"swing\", \"frames\": 400, \"tracks\": [{\"layer\": \"can\", \"property\": \"x\","
  printf "\"keyframes\": [{\"frame\": 0, \"value\": 0}, {\"frame\": 100, \"value\": 100},"
  printf "{\"frame\": 200, \"value\": 0}]}], \"texts\": ["
  printf "{\"layer\": \"a\", \"words\": \"Offer\", \"start\": 100, \"end\": 300, \"minimum\": 100},"
  printf "{\"layer\": \"b\", \"words\": \"Terms\", \"start\": 200, \"end\": 400, \"minimum\": 200}]}]}"
}' > swings.json
expect_exit 0 pack swings.json swings.anim
expect_exit 0 fit swings.anim 48000 fair.anim
[ "$(grep -c '100 -> 50  *-50  *busy' out)" = 320 ] || { echo "uneven moves: $(head out)"; exit 1; }
if grep -q 'copied from' out; then echo "like appearances were given a copy"; exit 1; fi

# A report that can't be printed is an error, but the animation has been saved by then.
if [ -w /dev/full ]; then
  code=0
  "$PROGRAM" fit long.anim 60000 saved.anim > /dev/full 2> err || code=$?
  [ "$code" = 3 ] || { echo "expected 3 for a lost report, but got $code: $(head err)"; exit 1; }
  expect_text err 'the output is incomplete'
  cmp saved.anim short.anim
fi

# An animation that's sent down a pipe arrives without the report mixed into it.
for name in /dev/stdout /dev/fd/1; do
  "$PROGRAM" fit long.anim 60000 "$name" 2> err | cat > piped.anim
  cmp piped.anim short.anim
  expect_text err 'Adjusted passages'
done

# A link to the input is the input.
cp long.anim copy.anim
ln -s long.anim link.anim
ln long.anim hard.anim
for pair in "long.anim link.anim" "link.anim long.anim" "long.anim hard.anim"; do
  expect_exit 2 fit "${pair% *}" 60000 "${pair#* }"
  expect_text err 'would overwrite the input'
  cmp long.anim copy.anim
done
