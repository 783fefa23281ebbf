# spare
spare is for giving a live demo in a terminal when it might hang. It runs on Linux, and starts two commands: your *live command*, which the audience sees, and an offline *stand-in*, which they don't. Both get what you type. If the live command goes unusually quiet or crashes, you're offered a switch, and the stand-in carries on from the same place. The audience is always told when that happens.

It knows the place by *milestones*, which are lines that both commands print. If your demo has no offline mode, a [recording](#record) can be the stand-in.

## Rehearse and show
The example pretends to deploy a site. Whenever it asks for the site's name, type one and press Enter.

    stet build -o tmp/spare
    tmp/spare rehearse example           # Run it through, to measure its pauses.
    tmp/spare timings example            # List them.
    BAD_WIFI=1 tmp/spare show example    # This time it hangs. Wait for the offer, and press Ctrl-T.

An offer appears faintly beside the cursor and in your log, and is taken back if the live command goes on or you type. Both commands' errors go only to that log, so keep `tail -F example/speaker.log` open on your own screen.

- **Ctrl-T** switches, with or without an offer. It waits until the stand-in has caught up, stops the live command, and shows the stand-in's output from the last milestone that the live command reached. A notice goes on the screen, and the bottom row is labeled until the show ends.
- **Ctrl-\\** quits.
- **Ctrl-C** at a hung demo doesn't kill your spare. The stand-in only gets it if it turns out to be part of the demo.
- Every other key goes to both commands. A password is kept off the screen, and the stand-in gets one that you retype only if it asks again too.

### Your own demo
Make a folder with a demo.json. Your rehearsals.json, speaker.log and any recording.bin are kept beside it.

```json
{
  "live": "sh live.sh",
  "stand_in": "sh offline.sh",
  "milestones": ["Connected to *", "Uploaded * files", "Deployed"]
}
```

Each command is a shell line, which runs in that folder on a terminal of its own. Have the stand-in ask the same questions in the same order, and keep it at least as fast as the live command. A stand-in that asks a question after you've answered it is called *late*.

A milestone is a whole line that both commands print, in this order, and `*` stands for any text. Colors, surrounding spaces and a spinner that it's drawn over don't matter. A *section* is the output up to and including a milestone's line.

A switch is offered after a silence of more than 1.5 times the longest rehearsed pause, plus a second. To choose your own time, add a number of seconds, as in `"offer_after": 25`. **A pause no longer than a rehearsed one never prompts an offer,** whatever you choose. With neither a rehearsal nor `offer_after`, a show warns you as it starts, and no silence prompts an offer. `timings` and your log name the silence that the show goes by. To forget the rehearsals, delete rehearsals.json.

A command has *completed* once it has reached its last milestone and exited with 0. spare exits with 0 if the demo completed, 1 if it didn't, and 2 if the arguments are wrong or a file or the screen can't be used. A rehearsal exits with 0 only if each command completed, and printed every milestone in order.

## Record
Leave `stand_in` out of demo.json, as example/recorded does.

    tmp/spare record example/recorded           # Rehearse it, and answer "blog".
    tmp/spare play example/recorded             # Check the take. At the question, press any keys and Enter.
    BAD_WIFI=1 tmp/spare show example/recorded  # Answer "shop", and press Ctrl-T when it hangs.

**The audience sees the answers that you recorded, even if you give others on stage.** Here they see "shop" until the switch, and "blog" after it.

`record` rehearses the live command alone. If that prints every milestone in order and exits with 0, it saves the pauses and replaces recording.bin. Otherwise it saves neither, and even if it's killed you keep a whole recording. `rehearse` leaves the recording as it is.

In a show, Ctrl-T switches to the recording at once, and the notice and the label say that it's a recording. `play` shows all of it, starts no command, and exits with 0 at its end, or with 1 if you quit. A recording keeps its pace, with each wait cut to a second. It waits wherever you typed, and each key that you press then shows what the next recorded key showed. Enter finishes the answer, and you needn't repeat one that you've just given the live command.

## What's proved, and what's only tested
The proofs start from the output, keys, exits and times that the system reports, and end at the bytes that are written to the screen. They don't rule out a crash. They rely on some jobs that are only tested: starting each command with its errors kept apart from its output, picking Ctrl-T out of your typing, and waking when a timer is due. Drawing on a terminal is only tested too. That covers whether the hint, the notice and the label can be seen, whether the label stays, and whether anything else is added along with them.

### The switch
These are proved:
- Nothing switches unless you ask. A switch is never made while the stand-in is behind, going by the lines that counted as milestones. Once you've asked, it's made as soon as a stand-in that hasn't failed catches up, unless the live command has completed.
- Until then the audience gets all of the live command's output, and none of the stand-in's. Then they get a notice, and no more of the live command's.
- After the notice they get a `stand_in`'s output from the first section that the live command didn't complete, with nothing lost, repeated or reordered. Output that was held is replayed with no wait of over a second.
- What's read from a command's standard error is never taken for its output.

It's only tested that the show doesn't end before the audience has had all of the output, unless you quit, and that errors reach your log. Stopping the processes is only tested too.

### Milestones and rehearsals
These are proved:
- No output is lost in cutting it into sections. Each byte's section is the number of milestones that were reached before it.
- A line counts as the first milestone still to come that it matches. A milestone with no star matches only the same text, apart from surrounding spaces.
- A line that's taken to be only the terminal's echo never counts, and one that the echo of Enter ends passes over no milestone.
- Each milestone that a command reaches was either printed, in a line that counted, or noted as passed over.
- A rehearsal exits with 0 only if the live command and any `stand_in` printed every milestone in order and exited with 0. If they did, so does the rehearsal, unless a file, the screen or a signal stops it.

It's only tested what a star matches, how a line reads after colors and redrawing, and which parts of it are a question, an echo or the command's own text. So are joining a late question to its answer and ending its section there, taking over at the matching place however early or late the stand-in asks, and which rehearsals are saved. That a command's reported progress never falls is checked on every call.

### Offers
These are proved:
- While the live command runs, a silence no longer than a saved pause never prompts an offer, whatever `offer_after` is.
- A silence does prompt one when it's longer than both `offer_after` and every saved pause. With no `offer_after`, it has to be longer than 1.5 times the longest saved pause, plus a second. A live command that ends without completing prompts one too. This holds until you ask for a switch, or the stand-in fails without getting further than the live command.
- For an offer, the show sets its timer in time, sets the hint and adds to your log. `timings` and your log name the silence that the show goes by.
- Whatever ends a pause in a rehearsal ends one in a show, and what a rehearsal saves for a section is at least as long as each pause that it measured there.

It's only tested that there's no offer at any other time, that errors end no pause, and that your keys and their echo end none in a rehearsal. So are the log's words, reading `offer_after`, printing the silence to a tenth of a second, and writing and reading rehearsals.json.

### Typing
These are proved:
- The same keys are queued for the stand-in and, until a switch, for the live command. The stand-in's leave that queue once each and in order, but for those that a switch drops.
- Of the keys that leave that queue, only those that are taken for a retyped password are ever dropped, and the rest stay in order. A stand-in that has reached a later milestone is never started on a retyped password.
- Until a switch, a Ctrl-C is held back from the stand-in unless the live command has reached a later milestone or completed, and the stand-in has reached the milestone at which you pressed it. A switch drops the keys from the first Ctrl-C that the live command hasn't got past, and none before it.
- Other keys wait only behind a Ctrl-C or a retyped password, for a moment to space them out, or while the stand-in's echo is turned off and on. The exception is an unfinished password, which waits for its end if the stand-in reads whole lines.
- A key that's taken for a password's is never passed to the stand-in while its terminal reports that it echoes.

**It's tested, and not proved, that a password stays off the screen,** since knowing a password prompt, reading and changing a terminal's echo, and delivering the keys are only tested. So are knowing a retyped password, and whether the stand-in has asked again or gone on. It's also only tested that all your keys get as far as the queue, are told from the terminal's replies and are passed on in time, and that the wait for the echo comes to about a second. The same goes for splitting a paste at its Ctrl-C, having the show drop the held keys at its switch, and unfreezing the stand-in.

### Recordings
These are proved:
- A recording is made of just the output that was sent to the screen, in order. It has none of the command's errors, and of your typing only what was echoed or printed. It's saved only if the live command completed and passed over no milestone.
- A recording is only loaded for the milestones that it was made for, and `play` starts no command.
- A recording plays only after a notice. From then on, whatever you type, the audience gets its output from the section where it starts, with nothing lost, added or reordered. It only counts as completed once they've had all of it.
- If a recorded answer ended with Enter, Ctrl-C or Ctrl-D, no other key finishes it. An answer that you gave the live command never carries into a later section.

In making one, it's only tested that its sections, timing and keys are marked in the right places, that a password's length is left out, and that `rehearse` leaves it alone. So are writing and reading recording.bin, noticing damage, and that a kill, a power cut or a failing disk leaves a whole one. In playing one, it's only tested that a show switches at once to the matching section, that the notice says that it's a recording, and that it waits only where you typed and not once the input has ended. So are its pace, what each key shows, and counting the answers that you've given.

### Where the checks are
The claims are beside the code in src/, where main.stet and then cast.stet are the places to start reading. src/scenes/ runs whole shows in simulated time, with drawn questions, keys, pauses and milestones, and checks recordings against a model. The other .tests files each try one module, with drawn passwords, changes of echo or a terminal emulator. test/ has a script for each subject, which uses real commands, terminals and signals. Those also draw keys, terminal modes and logins. test/projector.py reads tmux's screen, and is skipped without tmux.

    stet prove --thorough
    stet test --thorough --scripts

## Limits
Most demos meet none of these. Those that are marked **Bug** are known faults, and a rule's number is the one in [NOTES.md](NOTES.md).

### Commands
- A question that's written to standard error goes to your log, so the audience sees none, though the rehearsal passes. Python's `input("Site: ")`, bash's `read -p` and an interactive shell all ask in that way. Add `2>&1` to the command to show their questions, along with their errors.
- Full-screen programs suit spare poorly. A switch replays text, and not the screen that was drawn before the milestone.
- Until a switch, a stand-in that asks the terminal something, such as where its cursor is, only gets a reply if the live command asks too. One that asks after you've answered may lose your answer as it looks for its reply.
- **Bug:** A script that logs itself with `exec > >(tee FILE)` can lose the end of its output, and any milestone there. `record` may then save a short recording with no warning, and in a stand-in it breaks rule 7. Put `| tee FILE` on the command's line in demo.json instead.
- **Bug:** A script that cleans up with `kill 0` never completes, since that also ends the shell that runs its line. Leave that out, as spare stops a command's processes when it ends.
- **Bug:** The stand-in's window is a row shorter, even before a switch, so it can stick in a pager where the live command didn't. That breaks rule 7. Turn the stand-in's pager off, or use a taller window.

### Milestones and questions
- In a show, a later milestone counts for any that are still due, and your log says that those were "passed over". So a stray line that reads like a later milestone can make a switch repeat finished sections, or leave some out. A rehearsal refuses that: it names the command and both milestones, and exits with 1. If it was the live command, nothing is saved.
- Printing an earlier milestone again is harmless, unless a later one reads the same. With "Done", "Built" and "Done", a second early "Done" is taken for the last.
- A milestone may come straight after a question on the same line, as in `Site: Deployed`. That happens when the stand-in is late, or the answer is a password. The question is the unfinished line that the live command shows as you answer, and each answer lets each command print those words once in front of a milestone. So such a milestone doesn't count if the stand-in words its question differently, or you answer before the live command has asked, as piped input does. Printing a line feed before the milestone always works.
- If the live command prints `$ Done` as ordinary output and then prompts with `$ `, a late stand-in's first `$ Done` is taken as that output, and not as the prompt and the milestone.
- A line that's only the terminal's echo of your typing is never a milestone, but the same words count if the command then prints them. The echo is part of a milestone only as the answer to a question that the milestone spells out, as `Site: *` does. The stand-in reaches such a milestone whether it asks before, during or after your answer, and what it prints next starts the next section, even on the same line.
- An answer that wraps onto a second row in readline, as at bash's `read -e`, can lose a milestone that spells out its question. Keep it short, or choose another line.
- If a late stand-in does its own echoing, as readline and Node do, an answer that reads like a milestone counts as one. A switch can then repeat a section, which breaks rule 2.
- If your Enter cuts the command's own line in two, it's read as a prompt and then a line, so either half can count, though the first only as the milestone that's due. So an impatient Enter in the middle of `Uploading... Done` can reach a milestone "Done", and a switch then leaves out all that came before that.
- The echo can be mistaken for the command's own output, or the other way round, if keys arrive just as it turns its echo off or on, or you paste more than 4 KiB while it's printing, or erase keys that a late stand-in has printed after.

### When a switch is offered
- **A hang that keeps ticking never prompts an offer.** Any output ends a pause, even a spinner, or the clock in curl's meter with `2>&1`. Turn the meter off, or press Ctrl-T without an offer.
- `offer_after` is a number from 0.1 to 3600, such as 25 or 2.5, and `null` is the same as leaving it out. For any other value, each command complains, starts nothing and exits with 2. It needs no rehearsal, and works with a `stand_in` or a recording. Changing it leaves your recording and saved pauses as they are.
- If your longest rehearsed pause is 20 seconds, an `offer_after` of 10 acts as 20, and `timings` doesn't say why. That includes a pause that you spent answering a question, and lasts until you delete rehearsals.json.
- In a rehearsal, only the live command's own output ends a pause, and not your keys or its terminal's echo of them. A command's own echoing, as over ssh, still counts as output, so don't type through a slow step there. In a show, typing restarts the clock.
- **Bug:** Once you change the milestones, `timings` can list old pauses under the wrong ones, though the silence that it names is still right. Delete rehearsals.json and rehearse again.

### The hint and the label
- Where there's no room beside the cursor, as at a full progress bar, an offer's hint covers the last 20 columns of that row. It can also push the end of a full row off the screen. Of what it covers, only the text since the last change of color or move of the cursor comes back, and the rest is blank until the command redraws it.
- The hint and the label use the terminal's one saved cursor, so a command that saves its own may then draw in the wrong place.
- There's no hint or label in a window of under three rows, or if the output is piped, as in `spare show FOLDER | tee FILE`. A stand-in that then clears the screen wipes the notice, and nothing on the screen says that it's the stand-in until the show ends.
- **Bug:** No hint appears if the live command stalls or dies in the middle of a character or an escape sequence. The offer is still in your log, and Ctrl-T still works.

### Keys
- **Ctrl-D or Enter at a hung demo reaches the stand-in.** Enter gives its next question an empty answer. Ctrl-D ends its input there, which kills a script under `set -e`, and then there's nothing to switch to. Press only Ctrl-T or Ctrl-C at a hang.
- If a stray Ctrl-S has frozen the stand-in, asking for a switch unfreezes it.
- If the live command uses readline and the stand-in a plain `read`, the stand-in gets a pasted answer with the terminal's paste marks around it. Type the answer, or have both ask in the same way.
- **Bug:** Ctrl-T and Ctrl-\ do nothing while the live command has changed how the terminal sends them, as vim does in xterm. Such key modes also outlast the command, so the stand-in and your shell may get other codes for keys such as the arrows. Have the program leave the mode alone, which for vim is `--cmd 'set t_TI= t_TE='`, and run `reset` after the show.
- **Bug:** Keys that come before a command starts to read single keys arrive changed or not at all, which breaks rules 6 and 7. So a late sqlite3, python3, node or bash misses a Ctrl-D, a late readline gets an edited answer wrong, and a late Node prompt may miss Enter. The live command can likewise miss the end of piped input, though NOTES.md says that it gets it. Keep the stand-in ahead, leave a program by a command such as `.quit`, and keep a pipe open until the command is reading.
- **Bug:** Ctrl-Z, or a Ctrl-C that's part of the demo, wipes out the answers that a late stand-in hasn't read, so a switch may never come. That breaks rules 6 and 7. Don't press Ctrl-Z, and put a milestone between an answer and a Ctrl-C.

### Ctrl-C
Until a switch, and in a rehearsal, Ctrl-C goes to the live command at once. It's held back from the stand-in, along with all that you type after it.
- If the live command then reaches another milestone, or completes, those keys were part of the demo, even if it only ignored them. The stand-in gets them in order, and each Ctrl-C only once it has reached the milestone that the live command had when you pressed it.
- That can be just a quarter of a second after its milestone, so it can kill a late stand-in whose server is still starting. Print the milestone once the server is up.
- If you switch first, the keys are dropped, and you go on from the stand-in's screen. After that, Ctrl-C goes straight to the stand-in.
- Ctrl-C doesn't end a show whose stand-in can take over, or a rehearsal's wait for a stand-in that's stuck before a milestone. Use Ctrl-\\.
- Neither its echo nor that of an answer that it cuts short makes a line a milestone, so `Site: bl^C` isn't `Site: *`. What the command printed itself still counts when the line or the command ends, but for a question that it dies at.
- If a bare question matches its milestone, as "Site: " does `Site:*`, and the command prints a line feed as Ctrl-C kills it, that line does count. The switch then waits for a stand-in that can't be answered, which is a gap in rule 7. Choose a milestone that needs the answer, such as `Site: *`.

### Passwords
With a `stand_in`, what you type at the live command's password prompt isn't echoed by the stand-in's terminal, even if you switch halfway through. It's safest if the stand-in turns its own echo off, and does so before you press Enter. Otherwise its echo is turned off for it, for a tenth of a second. Some password prompts throw away what was typed early, so don't let the stand-in be late for one.

A switch can still show a secret in these cases:
- **A command runs on a terminal inside its own,** as under `script` or `ssh -t`, where spare can't see or change the echo. A late stand-in's inner terminal echoes the password, and a live command's prompt counts as one that reads key by key. Ask for passwords before starting such a terminal.
- The live command reads it key by key, as prompts that draw stars do, and its line doesn't say "password" or "passphrase". So a starred "Token:" isn't hidden.
- You type it before the live command asks, or the stand-in prints it itself.
- It meets the stand-in just as that turns its echo on, or behind 4 KiB of input that the stand-in hasn't read.
- It's a later one that you type after the switch, and the stand-in turned its echo off in that very tenth of a second, and printed nothing. If it did print, the echo is left off, so you may have to type blind.

Nothing can tell a live command that hangs with its echo off from one that's asking for a password. So after a switch your next answer may stay hidden, as does all that you type until you press Enter, and the echo may then be left off, as above. A stand-in that reads single keys still gets each within about a second.

### A password that you retype
When the live command asks for a password again, in the same words, with no milestone or other answer between, your new answer is a *retry*. The stand-in gets a retry only if it asks again in that way too. If it goes on to a milestone or another question instead, the retry is dropped, and your later keys reach it in order. They wait until it has done one or the other, however late it is, and across a switch.
- If you switch while the live command is asking again, your next answer is still the retry, even if the stand-in is showing another question. Finish the password, or just press Enter, and then answer that.
- The words are those of the last line that isn't blank, or of an unfinished line of errors. So it's no retry if they change, as from "Password (1/3):" to "Password (2/3):", if there are none, if you're asked for your name in between, or if you type it before you're asked. Nor is a secret that isn't known for a password, as above. **The stand-in gets those, and may take them for its next answer.**
- The stand-in has asked again when it stops at a prompt that it has printed once more than you've answered. The words may be its own, if they say "password" or "passphrase", or if its echo is off and they *read like a question*: they have a "?", or end in one of `: > $ # %`. With its echo on, the prompt's line has to be unfinished. A prompt that's redrawn in place can be missed or counted twice, and over 16 KiB of output between two tries hides the first.
- Nothing says whether a command is asking or only busy, so another question is known by three signs: the stand-in has printed a password prompt, it has stopped at a line that reads like a question, and you've since typed at those words. Your later keys reach it once it has been quiet for a tenth of a second with all three, 2 seconds with two, or 10 seconds with one. A stand-in that was only busy for that long misses the retry. Ctrl-C drops a retry without waiting.

### Playing a recording
An *answer* ends at Enter, Ctrl-C or Ctrl-D, or at a key after which a command that reads single keys starts a new line.
- Your own keys never show, and are ignored while the recording isn't waiting. Enter, Ctrl-C or Ctrl-D finishes the answer at once. If it ended with one of those, no other key does.
- The recording waits even for a stray key that you pressed, with no prompt to say so. Enter there shows everything up to the end of the next answer at once, which may be whole sections. Press a letter instead, or record it again.
- For each answer that you've finished since the live command's last milestone, it plays through one in that section, and never in a later one. A Ctrl-C since that milestone doesn't count, and nor does anything after it.
- Once the input has ended it no longer waits, so `play FOLDER < /dev/null` runs by itself.
- If the recording is missing, damaged or made for other milestones, `show` and `play` start nothing, and exit with 2. A changed `live` doesn't matter. `record` and `play` refuse a demo that has a `stand_in`, also with 2.
- Record in a window of the size that you'll present in, since the output isn't laid out again. A recording is kept in memory, at about twice the size of its output.

### What a recording holds
A recording holds the output that was sent to the screen, its timing, and where you typed. It holds no errors and no keys, and not even the length of a password that showed nothing, apart from the bug below.
- It holds whatever the command or its terminal printed, even a secret that was then erased. A password that's printed invisibly with the echo on counts as shown.
- It holds the length of a secret whose prompt draws a star, or redraws itself, for each key.
- It may hold the length of a secret that's read key by key while the command prints something else, unless its line says "password" or "passphrase".
- **Bug:** It holds the length of a password that's read key by key and showed nothing, if the prompt has a `●`, `•` or `*` and is redrawn on a timer. That breaks rule 12. Paste the password with its Enter, or record with a dummy one.
