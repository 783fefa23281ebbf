# Reviews

## 2027-01-08, at f6b8b5c
I ran the built program on real terminals and pipes. I tried:
- 28 spellings and edges of `offer_after`, and its timing under floods of output and errors and with a blocked screen.
- About 330 shows that pair sh, bash, Python and Node prompts, with the stand-in early or late, and answers that are empty, edited, wide, long or like a milestone.
- Passwords, vim, less, a resize in tmux, closed and full streams, and a stand-in that exits while it's held back.
- Linked files, six `record`s at once, `play` as a stand-in, and `play` piped into `record`.
- 40,000 lines of input, 34 MB of output, random bytes and 300 milestones. None took over 6 seconds.

I found no panic, and no fault in `offer_after`.

### Bugs, worst first
**1. A late stand-in can't take over at a milestone that spells out its question.**
- Input: the milestones are "Site: *", "Uploaded" and "Deployed". The stand-in is `sleep 2; printf 'Site: '; read s; echo Uploaded; printf 'Publish? '; read s; echo Deployed`. The live command is the same with no `sleep 2`, and hangs after "Uploaded". In `show`, answer "blog" within a second, and press Ctrl-T after "Uploaded".
- Right: the switch comes at about 2 seconds, and shows "Publish? ". NOTES.md's rule 7 promises that whether the stand-in asks before or after I answer, and README.md gives `Site: *` as a milestone that works.
- Seen: no switch in the 15 seconds that I waited. The log has the stand-in at 1/3, though it has printed "Uploaded" and is at "Publish? ".
- With `echo publishing; sleep 1` in place of the second question, the switch comes, but the audience gets neither "publishing" nor "Deployed", and the exit code is 0. `rehearse`, with no hang, exits with 1 and says that the stand-in passed over "Uploaded". Both work without the `sleep 2`, or without the milestone "Site: *".
- One with no star fails too. With "Go? yes" and "Deployed", a late stand-in passes over "Go? yes", and the switch leaves out the whole next section.

**2. A script that logs itself through `tee` loses the end of its output.**
- Input: `live` is `bash l.sh`, and the milestones are "A" and "B". l.sh is `exec > >(tee demo.log); echo A; sleep .2; seq 2000; echo B`.
- Right: the audience sees it all and the demo completes, as the script does at a shell's prompt. NOTES.md says that a command's processes end when it does, but not that output which it has already printed is lost.
- Seen: in three shows of three, the output stopped short, at about 1040 or 1860, and a switch was offered. `rehearse` exited with 1 in 5 runs of 20, and in 1 of 20 with `seq 20`. With `echo B` moved before the `sleep`, `record` exited with 0 and saved a recording that stops at about 1040, with no warning, three times of three.

**3. Ctrl-T and Ctrl-\ do nothing once the live command has changed how the terminal sends keys.**
- Input: `live` is `echo A; vim -u NONE -N f; echo B`, with TERM=xterm-256color. vim sends `ESC[>4;2m`, which is passed on. xterm then sends Ctrl-T as `ESC[27;5;116~`, and Ctrl-\ as `ESC[27;5;92~`. There's no xterm here, so I wrote those bytes to the terminal myself.
- Right: "Ctrl-T switches, with or without an offer, and Ctrl-\ quits" (README.md). Its limit on full-screen programs is only about what's replayed.
- Seen: no switch and no quit. vim got the Ctrl-T, and answered with its error E73.
- The live command's key modes also outlast it. That mode of vim's is never turned off, at a switch or at the end. In tmux, after a switch from `seq 99 | less`, Up reached the stand-in as `ESC O A` and not `ESC [ A`, and the shell was left in that mode too.

**4. No offer appears on the screen if the live command stalls or dies in the middle of a character or an escape sequence.**
- Input: `offer_after` is 0.5, and `live` is `echo A; printf 'caf\303'; sleep 99`. A stalled download of accented text can end like that. `exit 1` in place of the `sleep` does the same, and so does `printf 'x\033[3'`.
- Right: "An offer appears faintly beside the cursor, and in your log" (README.md).
- Seen: the log has the offer, but the screen had no hint after 3 seconds.

**5. `timings` puts pauses under the wrong milestones once the list has changed.**
- Input: rehearse `echo A; sleep 2; echo B` with the milestones "A" and "B". Then add "Z" in front of them, and run `timings`.
- Right: the 2 seconds come before "B", or it says that the rehearsal was for other milestones, as is done for a recording.
- Seen: `2.0s  before "A"` and `0.0s  before "B"`, with no warning. The silence that prompts an offer is still right.

### Known gaps that could hurt, for the owner to decide
README.md or NOTES.md allows each of these, and I saw each happen.
- **A mistyped password can put the real one on the screen.** The live command refuses "hunter3" and asks again, while the stand-in accepts it and goes on to "Site: ". It takes "hunter2" for that answer, and the switch shows "sending hunter2". The two ask the same questions in every rehearsal that has no typo.
- **One slow answer in a rehearsal overrides `offer_after`** until rehearsals.json is deleted. With an `offer_after` of 1 and 4 seconds spent at a question, it acts as 4. `timings` names 4.0s, but doesn't say why. This is the open question in NOTES.md.
- **A stray key in a recording lets one Enter skip whole sections.** I recorded a space after the first milestone, and "yes" at "Publish? " a section later. `play` waits at the space with no prompt. Enter there showed all the rest at once, the question and its answer included.
- **Ctrl-D at a hung demo can kill the spare,** as Ctrl-C once did. A stand-in under `set -e` that's already at a later `read` exits, and Ctrl-T can't switch.
- **A late stand-in that uses readline or Node repeats a section if an answer reads like a milestone.** With the milestones "A", "Hi *" and "B", and the answer "B", the audience saw "Hi B" twice.
- **An answer that wraps in readline loses its milestone.** With "Site: *" and 100 letters at bash's `read -e`, `rehearse` says that the live command passed over it.
- **Python's plain `input("Site: ")` and bash's `read -p` show the audience no question.** It goes to the log, and the rehearsal passes. README.md's advice to add `2>&1` names only an interactive shell.

### What's called proved
In a scratch copy I made these slips all at once, and all 282 claims were still proved. I didn't run the tests on them. README.md now calls these parts only tested.
- The end of the input asks for a switch, and the commands' errors go to their terminals.
- After a switch on a terminal, all output is written twice.
- A show whose live command has failed ends with its input, even after a switch.
- With no rehearsal, there's an offer from the start. There's one after Ctrl-T too, and one for a stand-in that has failed at the live command's place.
- A recording waits for a key at every part of its first section, and adds 5 seconds to each wait.
- `rehearse` replaces the recording.
