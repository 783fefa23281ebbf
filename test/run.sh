#!/bin/sh
# Tests the built program, $PROGRAM, with real commands and piped input. It runs in an empty folder.
set -eu

mkdir talk
cat > talk/demo.json <<'END'
{"live": "sh live.sh", "stand_in": "sh offline.sh", "milestones": ["Connected", "Hello *", "Done"]}
END

"$PROGRAM" timings talk | grep -q "hasn't been rehearsed"
