# Notes

## Open questions about the spec
There are none.

## Rules that must always hold
Known faults break rules 2, 6, 7 and 12 in some cases, which README.md gives among its limits. The rules stand.

1. The audience is told that the stand-in has taken over, and if it's a recording, before they see any of its output, wherever the live command broke off.
2. A switch never repeats a section that the live command completed, not even because of the terminal's echo of my typing.
3. A switch waits until the stand-in has reached the milestone that the live command has.
4. A pause no longer than one seen in rehearsal never prompts a switch, whatever I typed during it.
5. Nothing switches unless I ask for it.
6. Both commands get what I type, but for the keys that rules 10 and 15 keep from the stand-in. Their errors go to my log and not to the audience.
7. A stand-in that asks the same questions and prints the same milestones can take over at the matching place, whether it asks before, while or after I answer, and even if I pressed Ctrl-C at the hang, so long as it doesn't throw my answer away.
8. A rehearsal exits with 0 only if the live command, and the stand-in if there is one, printed every milestone, in order.
9. A password never shows, within the limits that README.md gives.
10. A Ctrl-C that I press before a switch never reaches the stand-in unless the live command gets past it, nor before the stand-in has reached the milestone that the live command had when I pressed it. A switch drops the keys that are held back with it.
11. After a recording's notice, the audience gets exactly the recorded output from the matching place on, whatever I type.
12. A recording never holds a password that the screen didn't show, nor the length of one that showed nothing. One that's printed invisibly with the echo on counts as shown.
13. A `record` that fails, or is killed at any moment, never leaves me without a whole recording if I had one.
14. The silence that `timings` and my log name is the one that the show goes by, to a tenth of a second.
15. The stand-in gets a password that I retype only if it asks again too, and never as the answer to a different question, within the limits that README.md gives.

## Other rules
These are the ones that neither SPEC.md nor README.md gives.

### The switch and the offer
- A request for a switch can't be taken back. While it waits, any milestone that the live command reaches moves the place to switch at. A stand-in that has ended without completing can take over only if it got to a later milestone than the live command.
- What the stand-in has already printed is replayed at its own pace, and typing skips to its latest output. If it gets about 16 MiB ahead, it's made to wait.
- `offer_after` is read to the microsecond, and later digits are ignored. One that isn't JSON at all, such as `5s` or `.5`, is reported as a syntax error in demo.json, by its place and not its name.
- If the hint covered a row that was exactly full, the next character still wraps, unless the cursor got there by a code that isn't followed, or the window was resized on that row.

### Lines and questions
- A line counts as a milestone once it ends, or its command does, and never if it's over 64 KiB. Text that's written over it replaces all of it from there on. The cursor's column is followed, at one to a character, but not its row.
- A line that my typing breaks into also counts as it would read without the echo, but what I've answered isn't joined to the next line if it reads like a question. A key's echo is discounted once, and if the terminal wasn't echoing, only on the line where I typed it. A command's own echo of an answer to a question isn't a milestone by itself, but that of other typing counts like any other line.
- A question is answered by Enter or Ctrl-D, or by any key if the command reads single keys. One that the live command leaves on the screen when it ends can still be answered, and after a switch the stand-in's own questions count too. Only the latest 1,000 answered questions that a command hasn't asked are remembered.
- A late command is taken to ask a question on the first line that starts with its words. If that line is no milestone, the question stays open when the line is in an earlier section, or the live command printed such a line in the last 100 of that section before asking. Any of the live command's last 100 lines before the question that started like it, and didn't count, doesn't count for a late command either, the first time that it prints it in that section.
- A late question only makes the milestone that's due, with the answer that I gave, or with none if that was a password. Its section ends where the stand-in goes on, or a tenth of a second after it asks. If it just prints the answer back on that line, that's taken for its own echo.

### Ctrl-C and Ctrl-S
- Held keys are dropped when the switch is made, and not when I ask for it. So they include what I type while it waits, and the live command may still get past them meanwhile. A question or a password prompt whose answer is dropped is still open, with whatever I'd typed before the Ctrl-C. An end of input that's dropped is sent again.
- A live command that dies isn't past a Ctrl-C just because of a milestone that it was showing, with no line feed, when I pressed it. If it ends that line itself, it has a quarter of a second to die. The line that it fails at doesn't count at all if the stand-in has yet to reach that milestone, and either is showing it unfinished too, or the line reads like a question.
- A line that a Ctrl-C has cut short can count with its echo again once I finish a new answer on it.
- Until a switch, the stand-in gets a Ctrl-C as far apart from the keys beside it as I typed it, up to a quarter of a second, and as long after its own latest milestone.
- Ctrl-C ends a command's whole line, unless the program that's running handles it and exits with 0. Where sh is bash, any exit code will do.
- A Ctrl-C that's held back unfreezes the stand-in, and Ctrl-S doesn't freeze it while a switch waits. After the switch, Ctrl-S does, until Ctrl-Q or Ctrl-T.

### Passwords
- A password prompt is one that reads a line with its echo off, or reads single keys with its echo off on a line that says "password" or "passphrase", even if the word is then drawn over. It stays one until it's answered, even if the live command ends. The stand-in's terminal may still echo an Enter, a Ctrl-C or a Ctrl-D there.
- A stand-in whose echo is on gets a password once it's complete, or key by key if it reads single keys, when the stand-in has been quiet for a tenth of a second, or else a second later. If its echo is then left off, that lasts until it turns it on, or I answer a question that the live command echoes.
- Between two tries at a password, a bare Enter isn't another answer unless it's at a line that reads like a question, and a line that the live command printed, such as "Checking:", is no sign that the stand-in has gone on. A retry ends at its Enter or Ctrl-D, even in a paste, and the end of piped input is never one.

### Input, output and ending
- The terminal's replies about its cursor, status, features, version, keyboard and two main colors aren't typing. The stand-in gets one only for each such query of its own, which may be after keys that I typed later. Input that reads like one, as Shift-F3 may, is taken for one. Other replies go to both commands.
- When piped input ends, each command gets the end of input once, as from Ctrl-D. If the live command has ended without completing, and I haven't asked for a switch, that ends the show.
- Output that's piped has a terminal's CR LF line ends, the notices, and the codes that end a sequence or an image that was left unfinished.
- A rehearsal has no switch. It's saved only if the live command completes without passing over a milestone, and then waits for the stand-in. Otherwise the stand-in is stopped when the live command ends, unless it has passed over a milestone by then and no Ctrl-C is held back from it. A Ctrl-\ that comes just as its last command ends is too late to give it up.
- When a command ends or is stopped, so does every process that it started. One that's stopped gets SIGTERM, and is killed two seconds later. A script that exits sooner hangs up on its own programs.
- A log that can't be written to doesn't end a show. That's reported afterward.

### Recordings
- If `record` can't write one of its files, it exits with 2 and keeps the old recording, though the pauses may have been saved. Of two at once, the last to finish leaves its recording.
- An accented letter, an arrow or another escape sequence is one key. No reply of the terminal's is one, nor a change of focus, nor the end of piped input. Pasted or piped keys are recorded where they came in, and are played one at a time if their echo came straight back.
- Recorded keys that showed nothing take no press of their own, unless they're all that I typed before the next output. At a password prompt, only a key that drew `*`, `•`, `●`, a rubout or itself counts as having shown something.
- Once I've begun on a recorded answer, a key skips ahead to the next recorded one, unless that's both a line and a second away. Until it's nearer, the recording isn't waiting. An answer that's played through is typed at once, and the output around it keeps its pace.
- A recording ends at its last output or key, with no wait for the command's exit.
