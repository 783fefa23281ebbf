#!/bin/sh
# Tests the built program, $PROGRAM, with real commands and piped input. It runs in an empty folder.
set -eu

mkdir talk
cat > talk/demo.json <<'END'
{"live": "sh live.sh", "stand_in": "sh offline.sh", "milestones": ["Connected", "Hello *", "Done"]}
END

"$PROGRAM" timings talk | grep -q "hasn't been rehearsed"

echo 'echo Connected; echo private >&2; test -t 1 && echo Hello terminal; echo Done' > talk/live.sh
cp talk/live.sh talk/offline.sh
"$PROGRAM" rehearse talk > out 2> err < /dev/null
grep -q 'Hello terminal' out
grep -q '1 rehearsal' out
test "$(cat out err | grep -c private)" = 0
grep -q 'live: private' talk/speaker.log
grep -q 'stand-in: private' talk/speaker.log

echo 'echo Connected; read name; echo "got $name" >&2; echo "Hello $name"; cat; echo Done' > talk/live.sh
cp talk/live.sh talk/offline.sh
echo Ada | "$PROGRAM" rehearse talk > out
grep -q 'Hello Ada' out
grep -q 'stand-in: got Ada' talk/speaker.log

# A stand-in that runs further ahead than can be held is made to wait, and loses nothing.
echo 'echo Connected; sleep 60' > talk/live.sh
echo 'echo Connected; seq 3000000; echo Done' > talk/offline.sh
{ sleep 4; printf '\024'; sleep 0.2; printf '\n'; } | "$PROGRAM" show talk > out
seq 3000000 > expected
tr -d '\r\n' < out | sed 's/.*===\([0-9]*\)Done.*/\1/' > digits
tr -d '\n' < expected | cmp - digits

# Endless input waits for the commands, which may never read it.
echo 'echo Connected; read name; echo "Hello $name" >&2; sleep 1' > talk/live.sh
cp talk/live.sh talk/offline.sh
code=0
yes | "$PROGRAM" rehearse talk > out 2> err || code=$?
test $code = 1
grep -q 'live: Hello y' talk/speaker.log
