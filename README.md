# spare
Runs your live demo beside an offline stand-in, on Linux. Both get what you type, and the audience sees the live one. If it goes unusually quiet or crashes, you're offered a switch, and the stand-in carries on from the last milestone that the live one reached.

    stet build -o tmp/spare
    tmp/spare rehearse example           # run it through, to measure its pauses
    tmp/spare timings example            # list them
    BAD_WIFI=1 tmp/spare show example    # this time it hangs: wait for the offer, and press Ctrl-T

**Ctrl-T** switches, with or without an offer, and **Ctrl-\\** quits. Every other key goes to the demo.

An offer appears faintly beside the cursor, and in your log. A switch puts a notice on the screen, and labels the bottom row until the show ends. Both commands' errors go only to the log, so keep `tail -F example/speaker.log` open on your own screen.

## Your own demo
Make a folder with a demo.json. Your rehearsals.json and speaker.log are kept beside it.

```json
{
  "live": "sh live.sh",
  "stand_in": "sh offline.sh",
  "milestones": ["Connected to *", "Uploaded * files", "Deployed"]
}
```

Each command is a shell line, which runs in that folder on a terminal of its own. A milestone is a whole line that both commands print, in this order, and `*` stands for any text. Colors and surrounding spaces don't matter. A *section* is the output up to and including a milestone's line.

- Have the stand-in ask the same questions in the same order. Keep it at least as fast as the live command, since some password prompts throw away what was typed early.
- A milestone may come straight after a question on the same line, as in `Site: Deployed`. That happens when the stand-in asks after you've answered, or the answer is a password. The question is the unfinished line that the live command shows as you answer, and each answer lets each command print those words once in front of a milestone. So if the stand-in words its question differently, or you answer before the live command has asked, as piped input does, such a milestone doesn't count. Printing a line feed before the milestone always works.
- In a show, a later milestone counts for any that are still due, and your log says that those were "passed over". So a stray line that reads like a later milestone can make a switch repeat finished sections, or leave some out. A rehearsal refuses that: it names the command and both milestones, and exits with 1. If it was the live command, nothing is saved. Printing an earlier milestone again is harmless, unless a later one reads the same.
- Some programs, such as an interactive shell, write their prompts to standard error. Add `2>&1` to show those, along with their errors.
- Full-screen programs suit it poorly: a switch replays text, and not the screen that was drawn before the milestone.
- A switch is offered after a silence of more than 1.5 times the longest rehearsed pause, plus a second. To forget the rehearsals, delete rehearsals.json.

The exit code is 0 if the demo completed, 1 if it didn't, and 2 if the arguments are wrong or a file or the screen can't be used. A command has completed once it has reached its last milestone and exited with 0. A rehearsal exits with 0 only if both commands completed, and printed every milestone in order.

## What's proved
These are proved of the code that makes the decisions, in src/handover.stet and src/timings.stet, given each command's progress and the time:
- Nothing switches unless the speaker has asked.
- Every switch gives out one notice, and none of the stand-in's output is given out before it. After it, the live command's output is refused.
- Nothing that's given out from the stand-in belongs to a section that the live command completed.
- A switch is never made while the stand-in is behind. A requested one is made as soon as a stand-in that hasn't failed catches up, unless the live command has completed.
- While the live command runs, a silence no longer than a saved pause never prompts an offer.

## What's only tested
Finding the milestones, also after a question, and cutting the output into sections; measuring and saving pauses; refusing a rehearsal that passes over a milestone; that a long silence or a crash does prompt an offer; that none of the stand-in's later output is lost; drawing the notice and the label; passing on typing; keeping errors and passwords off the screen; and stopping the processes. src/main.tests runs whole shows in simulated time, src/screen.tests uses a terminal emulator, and test/ uses real commands, terminals and signals.
