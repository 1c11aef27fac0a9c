#!/bin/sh
# Runs the built program, $PROGRAM, on scripts that are far larger than a real play.
set -eu

expect_text() {
  grep -qF -- "$1" out || { echo "expected '$1', but got: $(head -n 5 out)"; exit 1; }
}

# Prints a scene of $1 speeches, each with a pause of $2 seconds and a description with options $3.
scene() {
  echo '# Scene'
  yes "ANN: Well, and so the evening goes on, as it always does. [She paces.]
{describe $3: She walks slowly to the window. | She crosses the room. | She paces.} {pause $2}" |
    head -n $(($1 * 2))
}

# A million spoken words, in one scene.
scene 100000 1.5 high > long
"$PROGRAM" --pace 160 long > out
expect_text '100,000 of 100,000 descriptions placed'
test "$(grep -c 'SAY    She crosses the room.' out)" = 100000
"$PROGRAM" --pace 160 --fallbacks long > with-fallbacks
test "$(grep -c 'Or     She paces.' with-fallbacks)" = 100000
sed '/^    Or /d; s/ to say, or 0.8s / to say /' with-fallbacks | cmp - out

# The hardest kind of script for the search, in which any description may go in any pause. Only the
# pauses of 3 seconds hold a wording, and each of those holds four of the shortest.
{ scene 200 3 'after start before end'; scene 800 0.5 'after start before end' | sed 1d; } > wide
"$PROGRAM" --pace 160 wide > out
expect_text '800 of 1,000 descriptions placed'
test "$(grep -c 'Why ' out)" = 200

scene 1000 3 'after start before end' > roomy
"$PROGRAM" --pace 160 roomy > out
expect_text '1,000 of 1,000 descriptions placed'
test "$(grep -c 'SAY    She walks slowly to the window.' out)" = 1000

# A hundred thousand descriptions, each of which needs the one before.
scene 100000 3 'needs "she"' | sed '2,3s/needs "she"//' > chain
"$PROGRAM" --pace 160 chain > out
expect_text '100,000 of 100,000 descriptions placed'
test "$(grep -c 'Keep   "she" for number' out)" = 99999
"$PROGRAM" --pace 160 --fallbacks chain > out
test "$(grep -c 'Or     She paces.' out)" = 100000

# Ten scenes and 500 descriptions, with eight needs open nearly all through. Each source has a price,
# so all 256 sets of them have to be weighed, while the rest may go anywhere in their scenes.
things='cup pen key map hat gun urn rope'
{
  for thing in $things; do echo "ANN: So. {describe low: $thing} {describe: Hush.} {pause 0.5}"; done
  for count in 48 48 48 48 48 48 47 47 47 47; do scene $count 3 'after start before end'; done
  for thing in $things; do echo "ANN: So. {describe high needs \"$thing\": Gone.} {pause 1}"; done
} > needy
timeout 30 "$PROGRAM" --pace 160 needy > out
expect_text '492 of 500 descriptions placed'
test "$(grep -c 'Keep ' out)" = 8
test "$(grep -c 'Text   Hush.' out)" = 8

# A chant of a million words, all of which the cue has to quote.
{ echo 'LEAR:'; yes 'no, no, no, no, no,' | head -n 200000; echo '{silence 1}'; } > chant
"$PROGRAM" --pace 160 chant > out
test "$(tr ' ' '\n' < out | grep -cx 'no,')" = 1000000
test "$(grep -c 'This is said' out)" = 0

# A hundred thousand surprises, each of which doesn't fit and bars the only pause for what follows.
yes 'ANN: Well. {pause 9} {describe surprise: A shot.} {describe: Ben falls.}' | head -n 100000 > shots
"$PROGRAM" --pace 160 shots > out
expect_text '0 of 200,000 descriptions placed'
test "$(grep -c "comes before line" out)" = 100000

# One line with 200,000 page breaks, each after a word that a comment and a direction break up.
yes "ANN: Ben{comment}'s (she sits)? {silence 1}" | head -n 200000 | tr '\n' '\f' > pages
"$PROGRAM" --pace 160 pages > out
test "$(grep -c "After  ANN: Ben's?" out)" = 200000
expect_text '200000. Protected silence of 1s (line 200000)'

# Output that can't be written is reported.
if [ -w /dev/full ]; then
  code=0
  "$PROGRAM" --pace 160 roomy > /dev/full 2> out || code=$?
  test "$code" = 3
  expect_text 'the booth script is incomplete'
fi
