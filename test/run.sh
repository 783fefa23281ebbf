#!/bin/sh
# Tests the built program, $PROGRAM, with real commands and piped input. It runs in an empty folder.
set -eu

mkdir talk
cat > talk/demo.json <<'END'
{"live": "sh live.sh", "stand_in": "sh offline.sh", "milestones": ["Connected", "Hello *", "Done"]}
END

"$PROGRAM" timings talk | grep -q "hasn't been rehearsed"

echo 'echo Connected; echo private >&2; test -t 1 && echo Hello terminal; echo Done' > talk/live.sh
cp talk/live.sh talk/offline.sh
"$PROGRAM" rehearse talk > out 2> err < /dev/null
grep -q 'Hello terminal' out
grep -q '1 rehearsal' out
test "$(cat out err | grep -c private)" = 0
grep -q 'live: private' talk/speaker.log
grep -q 'stand-in: private' talk/speaker.log

echo 'echo Connected; read name; echo "got $name" >&2; echo "Hello $name"; cat; echo Done' > talk/live.sh
cp talk/live.sh talk/offline.sh
echo Ada | "$PROGRAM" rehearse talk > out
grep -q 'Hello Ada' out
grep -q 'stand-in: got Ada' talk/speaker.log
