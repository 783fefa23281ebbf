# Reviews

## 2027-01-08, at f6b8b5c
I ran the built program on real terminals and pipes. I tried:
- 28 spellings and edges of `offer_after`, and its timing under floods of output and errors and with a blocked screen.
- About 330 shows that pair sh, bash, Python and Node prompts, with the stand-in early or late, and answers that are empty, edited, wide, long or like a milestone.
- Passwords, vim, less, a resize in tmux, closed and full streams, and a stand-in that exits while it's held back.
- Linked files, six `record`s at once, `play` as a stand-in, and `play` piped into `record`.
- 40,000 lines of input, 34 MB of output, random bytes and 300 milestones. None took over 6 seconds.

I found no panic, and no fault in `offer_after`.

### Bugs, worst first
**1. A late stand-in can't take over at a milestone that spells out its question.**
- Input: the milestones are "Site: *", "Uploaded" and "Deployed". The stand-in is `sleep 2; printf 'Site: '; read s; echo Uploaded; printf 'Publish? '; read s; echo Deployed`. The live command is the same with no `sleep 2`, and hangs after "Uploaded". In `show`, answer "blog" within a second, and press Ctrl-T after "Uploaded".
- Right: the switch comes at about 2 seconds, and shows "Publish? ". NOTES.md's rule 7 promises that whether the stand-in asks before or after I answer, and README.md gives `Site: *` as a milestone that works.
- Seen: no switch in the 15 seconds that I waited. The log has the stand-in at 1/3, though it has printed "Uploaded" and is at "Publish? ".
- With `echo publishing; sleep 1` in place of the second question, the switch comes, but the audience gets neither "publishing" nor "Deployed", and the exit code is 0. `rehearse`, with no hang, exits with 1 and says that the stand-in passed over "Uploaded". Both work without the `sleep 2`, or without the milestone "Site: *".
- One with no star fails too. With "Go? yes" and "Deployed", a late stand-in passes over "Go? yes", and the switch leaves out the whole next section.

**2. A script that logs itself through `tee` loses the end of its output.**
- Input: `live` is `bash l.sh`, and the milestones are "A" and "B". l.sh is `exec > >(tee demo.log); echo A; sleep .2; seq 2000; echo B`.
- Right: the audience sees it all and the demo completes, as the script does at a shell's prompt. NOTES.md says that a command's processes end when it does, but not that output which it has already printed is lost.
- Seen: in three shows of three, the output stopped short, at about 1040 or 1860, and a switch was offered. `rehearse` exited with 1 in 5 runs of 20, and in 1 of 20 with `seq 20`. With `echo B` moved before the `sleep`, `record` exited with 0 and saved a recording that stops at about 1040, with no warning, three times of three.

**3. Ctrl-T and Ctrl-\ do nothing once the live command has changed how the terminal sends keys.**
- Input: `live` is `echo A; vim -u NONE -N f; echo B`, with TERM=xterm-256color. vim sends `ESC[>4;2m`, which is passed on. xterm then sends Ctrl-T as `ESC[27;5;116~`, and Ctrl-\ as `ESC[27;5;92~`. There's no xterm here, so I wrote those bytes to the terminal myself.
- Right: "Ctrl-T switches, with or without an offer, and Ctrl-\ quits" (README.md). Its limit on full-screen programs is only about what's replayed.
- Seen: no switch and no quit. vim got the Ctrl-T, and answered with its error E73.
- The live command's key modes also outlast it. That mode of vim's is never turned off, at a switch or at the end. In tmux, after a switch from `seq 99 | less`, Up reached the stand-in as `ESC O A` and not `ESC [ A`, and the shell was left in that mode too.

**4. No offer appears on the screen if the live command stalls or dies in the middle of a character or an escape sequence.**
- Input: `offer_after` is 0.5, and `live` is `echo A; printf 'caf\303'; sleep 99`. A stalled download of accented text can end like that. `exit 1` in place of the `sleep` does the same, and so does `printf 'x\033[3'`.
- Right: "An offer appears faintly beside the cursor, and in your log" (README.md).
- Seen: the log has the offer, but the screen had no hint after 3 seconds.

**5. `timings` puts pauses under the wrong milestones once the list has changed.**
- Input: rehearse `echo A; sleep 2; echo B` with the milestones "A" and "B". Then add "Z" in front of them, and run `timings`.
- Right: the 2 seconds come before "B", or it says that the rehearsal was for other milestones, as is done for a recording.
- Seen: `2.0s  before "A"` and `0.0s  before "B"`, with no warning. The silence that prompts an offer is still right.

### Known gaps that could hurt, for the owner to decide
README.md or NOTES.md allows each of these, and I saw each happen.
- **A mistyped password can put the real one on the screen.** The live command refuses "hunter3" and asks again, while the stand-in accepts it and goes on to "Site: ". It takes "hunter2" for that answer, and the switch shows "sending hunter2". The two ask the same questions in every rehearsal that has no typo.
- **One slow answer in a rehearsal overrides `offer_after`** until rehearsals.json is deleted. With an `offer_after` of 1 and 4 seconds spent at a question, it acts as 4. `timings` names 4.0s, but doesn't say why. This is the open question in NOTES.md.
- **A stray key in a recording lets one Enter skip whole sections.** I recorded a space after the first milestone, and "yes" at "Publish? " a section later. `play` waits at the space with no prompt. Enter there showed all the rest at once, the question and its answer included.
- **Ctrl-D at a hung demo can kill the spare,** as Ctrl-C once did. A stand-in under `set -e` that's already at a later `read` exits, and Ctrl-T can't switch.
- **A late stand-in that uses readline or Node repeats a section if an answer reads like a milestone.** With the milestones "A", "Hi *" and "B", and the answer "B", the audience saw "Hi B" twice.
- **An answer that wraps in readline loses its milestone.** With "Site: *" and 100 letters at bash's `read -e`, `rehearse` says that the live command passed over it.
- **Python's plain `input("Site: ")` and bash's `read -p` show the audience no question.** It goes to the log, and the rehearsal passes. README.md's advice to add `2>&1` names only an interactive shell.

### What's called proved
In a scratch copy I made these slips all at once, and all 282 claims were still proved. I didn't run the tests on them. README.md now calls these parts only tested.
- The end of the input asks for a switch, and the commands' errors go to their terminals.
- After a switch on a terminal, all output is written twice.
- A show whose live command has failed ends with its input, even after a switch.
- With no rehearsal, there's an offer from the start. There's one after Ctrl-T too, and one for a stand-in that has failed at the live command's place.
- A recording waits for a key at every part of its first section, and adds 5 seconds to each wait.
- `rehearse` replaces the recording.

## 2027-01-08, a second review, at 0aa89f6
The code is as it was for the review above, so I looked elsewhere. I ran the built program on real terminals and pipes, and in tmux 3.3a. I tried:
- Ctrl-C, Ctrl-D, Ctrl-Z, arrows and pastes, at questions and half-printed lines, with sh, bash, Python, Node and sqlite3, and the stand-in early or late.
- The hint, the notice and the label beside a stalled curl, top, watch, reset, a status row and a half-sent image.
- Passwords on nested terminals, and at prompts that redraw themselves.
- Five signals, detached children, the commands' environment, and a log that's emptied, a link, a pipe or a folder. No process was left behind.
- Odd folder names, odd demo.json files and a rehearsals.json that's cut short.
- A line of 4,000 separate keys, and 1,000 answers with a million lines from a late stand-in. Neither took over 6 seconds.

I found no panic. I didn't check what's called proved, as the issue said to skip that.

### Bugs, worst first
These are numbered on from the five above. The milestones are "A" and "B" unless others are given.

**6. Ctrl-C at a half-printed milestone kills the spare, or leaves the switch waiting for good.**
- Input: the milestones are "A", "Connected to *" and "B". `live` is `echo A; printf 'Connected to '; sleep 99`. The stand-in is `echo A; echo Connected to laptop; printf 'Site: '; read s; echo B`. Press Ctrl-C at the hang, and then Ctrl-T.
- Right: the stand-in takes over after "A", as it does without the Ctrl-C. "Ctrl-C at a hung demo doesn't kill your spare" (README.md, and NOTES.md's rule 10).
- Seen: the line `Connected to ^C` counts as the milestone. The log says "stand-in was killed by signal 2", and the show exits with 1 before Ctrl-T can be pressed. With a recording, the switch leaves out the unfinished section.
- It happens at a question too. Both commands are `echo A; printf 'Site: '; read s; echo B`, with "Site: *" as the second milestone. Ctrl-C at "Site: " kills the stand-in. With "bl" typed first, Ctrl-T shows "switching soon", but no switch came in 15 seconds, even after Enter and Ctrl-D.

**7. A late stand-in that reads single keys doesn't get the keys that I typed.**
- Input: the milestones are "A", "B" and "C". `live` is `echo A; sqlite3; echo B; sleep 99`, and the stand-in is `sleep 2; echo A; sqlite3; echo B; echo C`. Leave sqlite3 at once with Ctrl-D, and press Ctrl-T.
- Right: a switch at about 2 seconds, which shows "C". Both commands get what I type, and a stand-in can take over whether it asks before or after I answer (rules 6 and 7).
- Seen: no switch in 15 seconds, since the stand-in never leaves sqlite3. python3, node and bash stick there too.
- An edited answer arrives wrong, with no warning. At bash's `read -e` in both commands, type "blxg", Left, Backspace, "o" and Enter. The live command has "blog", but the late stand-in goes on with "blxg", and the exit code is 0.
- A late Node prompt that waits for the key named `return` never gets it from my Enter, so there's no switch. All of these work when the stand-in isn't late.
- The live command loses the end of piped input likewise, though NOTES.md says that it gets it. With a `live` of `echo A; sqlite3; echo B`, `echo 'select 1;' | spare record FOLDER` stayed at the prompt until I killed it, in four runs of four. It passes if the pipe closes a second later.

**8. Ctrl-Z or Ctrl-C wipes out the answers that a late stand-in hasn't read.**
- Input: `live` is `printf 'Site: '; read s; echo A; sleep 99`, and the stand-in is `sleep 2; printf 'Site: '; read s; echo A; echo B`. Answer "blog" at once, press Ctrl-Z at the hang, and then Ctrl-T.
- Right: a switch at about 2 seconds, as there is without the Ctrl-Z (rules 6 and 7). This stand-in throws nothing away.
- Seen: "switching soon", and no switch in 15 seconds. The stand-in never reaches "A".
- A Ctrl-C that's part of the demo does it too. Both commands begin `trap : INT; printf 'Site: '; read s; echo serving $s; sleep 99; echo A`, with a `sleep 2` after the stand-in's `trap`. Answer, press Ctrl-C at "serving blog", and then Ctrl-T.

**9. The offer can't be seen when the live command stalls at a progress bar.**
- Input: in tmux at 80 columns, `offer_after` is 0.5, and `live` is `echo A; curl -# -o /dev/null URL 2>&1`, for a download that stops at 40%. `echo A; printf '%078d' 0; sleep 99` does the same with no server.
- Right: "An offer appears faintly beside the cursor" (README.md). Its limit on full rows is only that the hint can push their end off the screen.
- Seen: the log has the offer, but the screen has no trace of it. After 70 characters, only "[Ctrl-T" shows. Unlike bug 4, no character or sequence is cut short.

**10. After a stall in the middle of an image, the audience sees the stand-in with no notice and no label.**
- Input: in tmux, `live` is `echo A; printf '\033Pq#0~~'; sleep 99`, which is half of a sixel image. The stand-in is `echo A; printf '\033Pq#0~~~~\033\\'; echo fake; sleep 3; echo B`. Press Ctrl-T.
- Right: "The audience is always shown when the stand-in has taken over" (SPEC.md, and rule 1). That works after half of a window title.
- Seen: the screen has just "A" and "fake" until the show ends. If the stand-in draws no image, none of its output appears, and the log says "show completed". I tried no other terminal.

**11. A recording holds the exact length of a password that showed nothing, if its prompt has a "●" and is redrawn on a timer.**
- Input: `record` a script that's `stty -icanon -echo; echo A; for i in $(seq 60); do printf '\r● Password: '; sleep .05; done; read p; echo; echo B`. Type the password and Enter within those 3 seconds, at about 8 keys a second.
- Right: its length isn't kept (rule 12). README.md's exceptions don't apply, since the line says "Password", and nothing is drawn for a key.
- Seen: for passwords of 3, 7 and 12 letters, recording.bin marks 4, 8 and 13 keys, counting Enter. With "-" in place of "●", it marks 2 each time.

**12. A script that cleans up with `kill 0` never completes.**
- Input: `live` is `bash l.sh`, and l.sh is `trap 'trap "" TERM; kill 0' EXIT; sleep 20 & echo A; echo B`.
- Right: it completes, since it prints both milestones, and exits with 0 at a shell's prompt.
- Seen: the log says "live exited with 143". `record` saves nothing and exits with 1, and a show offers a switch after the demo has finished.

**13. The same command can finish as the live one and stick in a pager as the stand-in.**
- Input: in a window of 24 rows, both commands are `seq 22 | less -FX; echo A; echo B`. Run `rehearse`, and type nothing.
- Right: it passes (rule 7). Neither README.md nor NOTES.md says that the stand-in's window is a row shorter, even before a switch.
- Seen: it was still "Waiting for the stand-in to finish" after 10 seconds. In a show that hangs after "A", Ctrl-T only gives "switching soon".

### More known gaps that could hurt, for the owner to decide
README.md or NOTES.md allows each of these, and I saw each happen.
- **A switch can show a password if a command runs on a terminal inside its own.** With a late stand-in under `script`, the audience saw "hunter2", though both commands ask "Password: " with `read -s`. With only the live command under `script`, they saw what I typed at "Token: ", which is hidden without it.
- **A hang that keeps ticking never prompts an offer.** curl's usual meter, with `2>&1`, redraws its clock every second. With an `offer_after` of 2, a dead download got no offer in 15 seconds.
- **A Ctrl-C that's part of the demo can kill a late stand-in.** Both start a server that takes half a second to come up, and I stopped the live one 2 seconds after that. The stand-in gets the Ctrl-C a quarter of a second after its milestone, and dies as it's starting.
- **An impatient Enter can lose the rest of the demo.** The milestones are "A", "Built" and "Done", and I pressed it in the middle of `Uploading... Done`. The live command passed over "Built", so the switch showed nothing, and exited with 0. An Enter at a hang also gives the stand-in's next question an empty answer.
- **A pasted answer can fail the stand-in,** if the live command uses `read -e` and the stand-in a plain `read`. I sent "blog" between the paste marks that readline asks for, and the stand-in's `test "$s" = blog` failed.
- **With `spare show FOLDER | tee FILE`, a stand-in that runs `clear` wipes the notice.** Piped output has no label, so nothing on the screen then says that it's the stand-in.
