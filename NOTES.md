# Notes

## Open questions about the spec
There are none.

## Rules that must always hold
1. The audience is told that the stand-in has taken over, and if it's a recording, before they see any of its output, wherever the live command broke off.
2. A switch never repeats a section that the live command completed, not even because of the terminal's echo of my typing.
3. A switch waits until the stand-in has reached the milestone that the live command has.
4. A pause no longer than one seen in rehearsal never prompts a switch, whatever I typed during it.
5. Nothing switches unless I ask for it.
6. Both commands get what I type, except that a switch drops the keys that are held back with a Ctrl-C, and the stand-in gets a retyped password only if it asks again too. Their errors go to my log and not to the audience.
7. A stand-in that asks the same questions and prints the same milestones can take over at the matching place, whether it asks before, while or after I answer, and even if I pressed Ctrl-C at the hang, so long as it doesn't throw my answer away.
8. A rehearsal exits with 0 only if the live command, and the stand-in if there is one, printed every milestone, in order.
9. A password never shows, within the limits that README.md gives.
10. A Ctrl-C that I press before a switch never reaches the stand-in unless the live command gets past it, nor before the stand-in has reached the milestone that the live command had when I pressed it.
11. After a recording's notice, the audience gets exactly the recorded output from the matching place on, whatever I type.
12. A recording never holds a password that the screen didn't show, nor the length of one that showed nothing. One that's printed invisibly with the echo on counts as shown.
13. A `record` that fails, or is killed at any moment, never leaves me without a whole recording if I had one.
14. The silence that `timings` and my log name is the one that the show goes by, to a tenth of a second.
15. A password that I retype is never given to the stand-in as the answer to a different question, within the limits that README.md gives.

## Other rules
- A switch shows the unfinished section again from its start, and stops the live command for good.
- While a switch waits, the audience still sees the live command, and any milestone that it reaches moves the place to switch at. A request can't be taken back, but lapses if the live command completes.
- A line counts as a milestone once it ends, or its command does. A command's own echo of an answer to a question isn't one by itself, but that of other typing counts like any other line. A line of over 64 KiB never counts.
- Text that's written over a line replaces all of it from there on. The cursor's column is followed, at one to a character, but not its row.
- A line that my typing breaks into, even with Enter, also counts as it would read without the echo. But what I've answered isn't joined to the next line if it has a "?", or ends in one of `: > $ # %`.
- A key's echo is discounted once. If the terminal wasn't echoing, that's only on the line where I typed it.
- A question is answered by Enter or Ctrl-D, or by any key if the command reads single keys. One that the live command leaves on the screen when it ends can still be answered, and after a switch the stand-in's own questions count too.
- A late command is taken to ask a question on the first line that starts with its words. If that line is no milestone, the question stays open when the line is in an earlier section, or the live command printed such a line in the last 100 of that section before asking.
- If one of the live command's last 100 lines before a question started like that question, and didn't count, the same line doesn't count for a late command either, the first time that it prints it in that section.
- A late question only makes the milestone that's due, with the answer that I gave, or with none if that was a password. Its section ends where the stand-in goes on, or a tenth of a second after it asks. If it just prints the answer back on that line, that's taken for its own echo.
- Only the latest 1,000 answered questions that a command hasn't asked are remembered.
- A silence is compared with the longest rehearsed pause of the whole demo, even one spent waiting for me to type.
- Errors don't end a pause. An offer is taken back when its pause ends.
- If the hint covered a row that was exactly full, the next character still wraps, unless the cursor got there by a code that isn't followed, or the window was resized on that row.
- A live command that ends without completing prompts an offer at once. Ctrl-\ or the end of the input then ends the show.
- Held keys are dropped when the switch is made, and not when I ask for it. So they include what I type while it waits, and the live command may still get past them meanwhile.
- A live command that dies isn't past a Ctrl-C just because of a milestone that it was showing, with no line feed, when I pressed it. If it ends that line itself, it has a quarter of a second to die.
- The line that the live command fails at after a Ctrl-C doesn't count if the stand-in has yet to reach that milestone, and either is showing it unfinished too, or the line reads like a question.
- A line that a Ctrl-C has cut short can count with its echo again once I finish a new answer on it.
- Until a switch, the stand-in gets a Ctrl-C as far apart from the keys beside it as I typed it, up to a quarter of a second, and as long after its own latest milestone.
- A question or a password prompt whose answer a switch drops is still open, with whatever I'd typed before the Ctrl-C. An end of input that it drops is sent again.
- A Ctrl-C that's held back unfreezes the stand-in too, and Ctrl-S doesn't freeze it while a switch waits. After the switch, Ctrl-S does, until Ctrl-Q or Ctrl-T.
- With no rehearsal and no `offer_after`, a show warns the speaker as it starts, and no silence prompts an offer.
- `offer_after` is read to the microsecond, and later digits are ignored. One that isn't JSON at all, such as `5s` or `.5`, is reported as a syntax error in demo.json, by its place and not its name.
- A stand-in that has ended without completing can take over only if it got to a later milestone than the live command.
- What the stand-in has already printed is replayed at its own pace, with each wait cut to a second. Typing skips to its latest output. If it gets about 16 MiB ahead, it's made to wait.
- A password prompt is one that reads a line with its echo off, or reads single keys with its echo off on a line that says "password" or "passphrase", even if the word is then drawn over. The stand-in's terminal doesn't echo what's typed at the live command's, apart from Enter, Ctrl-C and Ctrl-D. That lasts until it's answered, even if the live command ends or I switch first. A stand-in that does its own echoing isn't prevented.
- A stand-in whose echo is on gets a password once it's complete, or key by key if it reads single keys, when the stand-in has been quiet for a tenth of a second, or else a second later. If it writes just then, it may have asked for no echo, so that stays off until it turns it on, or I answer a question that the live command echoes.
- A bare Enter between two tries at a password isn't another answer, unless it's at a line that reads like a question. A retry ends at its Enter or Ctrl-D, even in a paste, and the end of piped input is never one.
- A line that the live command printed between two tries, such as "Checking:", is no sign that the stand-in has gone on to another question.
- The terminal's replies about its cursor, status, features, version, keyboard and two main colors aren't typing. The stand-in gets one only for each such query of its own, which may be after keys that I typed later. Input that reads like one, as Shift-F3 may, is taken for one. Other replies go to both commands.
- When piped input ends, each command gets the end of input once, as from Ctrl-D.
- A rehearsal has no switch. It's saved only if the live command completes without passing over a milestone, and then waits for the stand-in. Otherwise the stand-in is stopped when the live command ends, unless it has passed over a milestone by then and no Ctrl-C is held back from it.
- When a command ends or is stopped, so does every process that it started. One that's stopped gets SIGTERM, and is killed two seconds later. A script that exits sooner hangs up on its own programs.
- Ctrl-C ends a command's whole line, unless the program that's running handles it and exits with 0. Where sh is bash, any exit code will do.
- A log that can't be written to doesn't end a show. That's reported afterward.
- Output that's piped has a terminal's CR LF line ends, and the notices, but no label or hint. Like a terminal, it gets the codes that end a sequence or an image that was left unfinished.
- If `record` can't write one of its files, it exits with 2 and keeps the old recording, though the pauses may have been saved. Of two at once, the last to finish leaves its recording.
- A Ctrl-\ that comes just as a rehearsal's last command ends is too late to give it up.
- An accented letter, an arrow or another escape sequence is one key. No reply of the terminal's is one, nor a change of focus, nor the end of piped input.
- Recorded keys that showed nothing take no press of their own, unless they're all that I typed before the next output. At a password prompt, only a key that drew `*`, `•`, `●`, a rubout or itself counts as having shown something.
- Pasted or piped keys are recorded where they came in, and are played one at a time if their echo came straight back.
- Once I've begun on a recorded answer, a key skips ahead to the next recorded one, unless that's both a line and a second away. Until it's nearer, the recording isn't waiting.
- An answer that's played through is typed at once, and the output around it keeps its pace. A recording ends at its last output or key, with no wait for the command's exit.
