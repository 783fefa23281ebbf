# spare
Runs your live demo beside an offline stand-in, on Linux. Both get what you type, and the audience sees the live one. If it goes unusually quiet or crashes, you're offered a switch, and the stand-in carries on from the last milestone that the live one reached. If your demo has no offline mode, [record a rehearsal](#a-recording-as-your-stand-in) and use that.

    stet build -o tmp/spare
    tmp/spare rehearse example           # run it through, to measure its pauses
    tmp/spare timings example            # list them
    BAD_WIFI=1 tmp/spare show example    # this time it hangs: wait for the offer, and press Ctrl-T

**Ctrl-T** switches, with or without an offer, and **Ctrl-\\** quits. Every other key goes to both commands, but for Ctrl-C and [a password that you retype](#a-password-that-you-retype).

**Ctrl-C** at a hung demo doesn't kill your spare. Until a switch, and in a rehearsal, it goes to the live command at once, and is held back from the stand-in along with all that you type after it.
- If the live command then reaches another milestone, or completes, those keys were part of the demo, even if it only ignored them. The stand-in gets them in order, and each Ctrl-C only once it has reached the milestone that the live command had when you pressed it.
- If you switch first, they're dropped, and you go on from the stand-in's screen. After that, Ctrl-C goes straight to the stand-in.
- Neither its echo nor that of an answer that it cuts short makes a line a milestone, so `Site: bl^C` isn't `Site: *`. What the command printed itself still counts when the line or the command ends, but for a question that it dies at. So if a bare question matches its milestone, as with `Site:*`, and the command prints a line feed as it dies, the switch waits for a stand-in that can't be answered.
- So Ctrl-C doesn't end a show whose stand-in can take over, or a rehearsal's wait for a stand-in that's stuck before a milestone. Use Ctrl-\\.

If a stray **Ctrl-S** has frozen the stand-in, asking for a switch unfreezes it.

An offer appears faintly beside the cursor, and in your log. Where there's no room, as at a full progress bar, it covers the last 20 columns of that row. A switch puts a notice on the screen, and labels the bottom row until the show ends. Both commands' errors go only to the log, so keep `tail -F example/speaker.log` open on your own screen.

## Your own demo
Make a folder with a demo.json. Your rehearsals.json, speaker.log and any recording.bin are kept beside it.

```json
{
  "live": "sh live.sh",
  "stand_in": "sh offline.sh",
  "milestones": ["Connected to *", "Uploaded * files", "Deployed"]
}
```

Each command is a shell line, which runs in that folder on a terminal of its own. A milestone is a whole line that both commands print, in this order, and `*` stands for any text. Colors, surrounding spaces and a spinner that it's drawn over don't matter. A *section* is the output up to and including a milestone's line.

- Have the stand-in ask the same questions in the same order. Keep it at least as fast as the live command, since some password prompts throw away what was typed early.
- A milestone may come straight after a question on the same line, as in `Site: Deployed`. That happens when the stand-in asks after you've answered, or the answer is a password. The question is the unfinished line that the live command shows as you answer, and each answer lets each command print those words once in front of a milestone. So if the stand-in words its question differently, or you answer before the live command has asked, as piped input does, such a milestone doesn't count. Printing a line feed before the milestone always works.
- A line that's only the terminal's echo of your typing is never a milestone, but the same words count if the command then prints them. The echo is part of a milestone only as the answer to a question that the milestone spells out, as `Site: *` does. The stand-in reaches such a milestone whether it asks before, during or after your answer, and what it prints next starts the next section, even on the same line. If your Enter cuts the command's own line in two, it's read as a prompt and then a line, so either half can count. The first can only be the milestone that's due.
- The echo can be mistaken for the command's own output, or the other way round, if keys arrive just as it turns its echo off or on, or you paste more than 4 KiB while it's printing, or erase keys that a late stand-in has printed after.
- In a show, a later milestone counts for any that are still due, and your log says that those were "passed over". So a stray line that reads like a later milestone can make a switch repeat finished sections, or leave some out. A rehearsal refuses that: it names the command and both milestones, and exits with 1. If it was the live command, nothing is saved. Printing an earlier milestone again is harmless, unless a later one reads the same, as a second early "Done" does with "Done", "Built", "Done". That's taken for the later one.
- If the live command prints `$ Done` as ordinary output and then prompts with `$ `, a late stand-in's first `$ Done` is taken as that output, and not as the prompt and the milestone. And if a late stand-in does its own echoing, an answer that reads like a milestone counts as one.
- Some programs, such as an interactive shell, write their prompts to standard error. Add `2>&1` to show those, along with their errors.
- Full-screen programs suit it poorly: a switch replays text, and not the screen that was drawn before the milestone.
- The hint and the label use the terminal's one saved cursor, so a command that saves its own may then draw in the wrong place. The hint can also push the end of a full row off the screen. Of what it covers, only the text since the last change of color or move of the cursor comes back, and the rest is blank until the command redraws it.
- Until a switch, a stand-in that asks the terminal something, such as where its cursor is, only gets a reply if the live command asks too. One that asks after you've answered may lose your answer as it looks for its reply.
- In a rehearsal, only the live command's own output ends a pause, and not your keys or its terminal's echo of them. A command's own echoing, as over ssh, still counts as output, so don't type through a slow step there. In a show, typing restarts the clock.
- A switch is offered after a silence of more than 1.5 times the longest rehearsed pause, plus a second, unless you [choose your own](#how-soon-a-switch-is-offered). To forget the rehearsals, delete rehearsals.json.

The exit code is 0 if the demo completed, 1 if it didn't, and 2 if the arguments are wrong or a file or the screen can't be used. A command has completed once it has reached its last milestone and exited with 0. A rehearsal exits with 0 only if each command completed, and printed every milestone in order.

## How soon a switch is offered
Add `offer_after` to demo.json, and a switch is offered after a silence of more than that many seconds.

```json
{
  "live": "sh live.sh",
  "stand_in": "sh offline.sh",
  "milestones": ["Connected to *", "Uploaded * files", "Deployed"],
  "offer_after": 25
}
```

It's a number from 0.1 to 3600, such as 25 or 2.5, and `null` is the same as leaving it out. For any other value, each command complains, starts nothing and exits with 2. It needs no rehearsal, and works with a `stand_in` or a recording. Changing it leaves your recording and saved pauses as they are.

**A pause no longer than a rehearsed one still never prompts an offer.** So if your longest rehearsed pause is 20 seconds, an `offer_after` of 10 acts as 20. That includes a pause that you spent answering a question. `timings` and your log name the silence that the show goes by.

## A recording as your stand-in
Leave `stand_in` out of demo.json, as example/recorded does.

    tmp/spare record example/recorded           # rehearse it, and answer "blog"
    tmp/spare play example/recorded             # check the take: press any keys, and then Enter
    BAD_WIFI=1 tmp/spare show example/recorded  # answer "shop", and press Ctrl-T when it hangs

**The audience sees the answers that you recorded, even if you give others on stage.** Here they see "shop" until the switch, and "blog" after it.

`record` rehearses the live command alone. If that prints every milestone in order and exits with 0, it saves the pauses and replaces recording.bin. Otherwise it saves neither, and even if it's killed you keep a whole recording. `rehearse` leaves the recording as it is. If the recording is missing, damaged or made for other milestones, `show` and `play` start nothing, and exit with 2. A changed `live` doesn't matter. `record` and `play` refuse a demo that has a `stand_in`, also with 2.

Ctrl-T switches at once, to the start of the first section that the live command didn't complete, and the notice and the label say that it's a recording. `play` shows all of it, and starts no command. It keeps its recorded pace, with each wait cut to a second, and exits with 0 at its end. Ctrl-\ quits with 1.

An *answer* ends at Enter, Ctrl-C or Ctrl-D, or at a key after which a command that reads single keys starts a new line.
- The recording waits wherever you typed, even for a stray key. Each key that you press then shows what the next recorded key showed. Your own keys never show, and are ignored while it isn't waiting.
- Enter, Ctrl-C or Ctrl-D finishes the answer at once. If it ended with one of those, no other key does.
- You don't answer twice. For each answer that you've finished since the live command's last milestone, it plays through one in that section, and never in a later one. A Ctrl-C since that milestone doesn't count, and nor does anything after it.
- Once the input has ended it no longer waits, so `play FOLDER < /dev/null` runs by itself.

A recording holds the output that was sent to the screen, its timing, and where you typed. It holds no errors and no keys, and not even the length of a password that showed nothing. But it does hold:
- Whatever the command or its terminal printed, even a secret that was then erased. A password that's printed invisibly with the echo on counts as shown.
- The length of a secret whose prompt draws a star, or redraws itself, for each key.
- Perhaps the length of a secret that's read key by key while the command prints something else, unless its line says "password" or "passphrase".

Record in a window of the size that you'll present in, since the output isn't laid out again. A recording is kept in memory, at about twice the size of its output.

## Passwords
With a `stand_in`, what you type at the live command's password prompt isn't echoed by the stand-in's terminal, even if you switch halfway through. It's safest if the stand-in turns its own echo off, and does so before you press Enter. Otherwise its echo is turned off for it, for a tenth of a second. These can still be shown by a switch:
- A secret that the live command reads key by key, as prompts that draw stars do, unless its line says "password" or "passphrase". So a starred "Token:" isn't hidden.
- One that you type before the live command asks, or that the stand-in prints itself.
- One that meets the stand-in just as it turns its echo on, or behind 4 KiB of input that it hasn't read.
- A later one that you type after the switch, if the stand-in turned its echo off in that very tenth of a second, and printed nothing. If it did print, the echo is left off, so you may have to type blind.

Nothing can tell a live command that hangs with its echo off from one that's asking for a password. So after a switch your next answer may stay hidden, as does all that you type until you press Enter, and the echo may then be left off, as above. A stand-in that reads single keys still gets each within about a second.

### A password that you retype
When the live command asks for a password again, in the same words, with no milestone or other answer between, your new answer is a *retry*. **The stand-in gets a retry only if it asks again in that way too.** If it goes on to a milestone or another question instead, the retry is dropped, and your later keys reach it in order. They wait until it has done one or the other, however late it is, and across a switch.
- If you switch while the live command is asking again, your next answer is still the retry, even if the stand-in is showing another question. Finish the password, or just press Enter, and then answer that.
- The words are those of the last line that isn't blank, or of an unfinished line of errors. So it's no retry if they change, as from "Password (1/3):" to "Password (2/3):", if there are none, if you're asked for your name in between, or if you type it before you're asked. Nor is a secret that isn't known for a password, as above. **The stand-in gets those, and may take them for its next answer.**
- The stand-in has asked again when it stops at a prompt that it has printed once more than you've answered. The words may be its own, if they say "password" or "passphrase", or if its echo is off and they *read like a question*: they have a "?", or end in one of `: > $ # %`. With its echo on, the prompt's line has to be unfinished. A prompt that's redrawn in place can be missed or counted twice, and over 16 KiB of output between two tries hides the first.
- Nothing says whether a command is asking or only busy, so another question is known by three signs: the stand-in has printed a password prompt, it has stopped at a line that reads like a question, and you've since typed at those words. Your later keys reach it once it has been quiet for a tenth of a second with all three, 2 seconds with two, or 10 seconds with one. A stand-in that was only busy for that long misses the retry. Ctrl-C drops a retry without waiting.

## What's proved
The proofs start from the output, keys, exits and times that the system reports, and end at the bytes that are written to the screen. They don't rule out a crash. Several rules below rely on these jobs, which are *only tested*:
- Starting each command with its errors kept apart from its output, picking Ctrl-T out of your typing, and waking when a timer is due.
- Drawing on a terminal: that the hint, the notice and the label can be seen, that the label stays, and that nothing else is added to the output along with them.

**Sections**
- No output is lost in cutting it into sections. Each byte's section is the number of milestones that were reached before it.
- A line counts as the first milestone still to come that it matches. A milestone with no star matches only the same text, apart from surrounding spaces.
- A line that's taken to be only the terminal's echo never counts, and one that the echo of Enter ends passes over no milestone.
- *Only tested:* what a star matches, how a line reads after colors and redrawing, and which parts of it are a question, an echo or the command's own text. So is joining a late question to its answer, and ending its section there.

**The switch**
- Nothing switches unless you ask. A switch is never made while the stand-in is behind, going by the lines that counted. Once you've asked, it's made as soon as a stand-in that hasn't failed catches up, unless the live command has completed.
- Until then the audience gets all of the live command's output, and none of the stand-in's. Then they get a notice, and no more of the live command's.
- After the notice they get a `stand_in`'s output from the first section that the live command didn't complete, with nothing lost, repeated or reordered. Output that was held is replayed with no wait of over a second. *Only tested:* that the show doesn't end before they've had all of it, unless you quit.
- What's read from a command's standard error is never taken for its output. *Only tested:* that it reaches your log.

**Offers**
- While the live command runs, a silence no longer than a saved pause never prompts an offer, whatever `offer_after` is.
- A silence does prompt one when it's longer than both `offer_after` and every saved pause. With no `offer_after`, it has to be longer than 1.5 times the longest saved pause, plus a second. A live command that ends without completing prompts one too. This holds until you ask for a switch, or the stand-in fails without getting further than the live command. *Only tested:* that there's no offer at any other time.
- For an offer, the show sets its timer in time, sets the hint and adds to your log. *Only tested:* the log's words.
- `timings` and your log name the silence that the show goes by. *Only tested:* reading `offer_after`, and printing the silence to a tenth of a second.
- Whatever ends a pause in a rehearsal ends one in a show, and what a rehearsal saves for a section is at least as long as each pause that it measured there. *Only tested:* that errors end no pause, that your keys and their echo end none in a rehearsal, and writing and reading rehearsals.json.

**Rehearsals**
- Each milestone that a command reaches was either printed or noted as passed over. "Printed" means that a line counted, as above.
- A rehearsal exits with 0 only if the live command and any `stand_in` printed every milestone in order and exited with 0. If they did, so does the rehearsal, unless a file, the screen or a signal stops it.

**Recordings**
- A recording is made of just the output that was sent to the screen, in order. It has none of the command's errors, and of your typing only what was echoed or printed. It's saved only if the live command completed and passed over no milestone. *Only tested:* its sections and timing, where your keys are marked, that a password's length is left out, that `rehearse` leaves it alone, writing and reading recording.bin, and that a kill, a power cut or a failing disk leaves a whole one.
- A recording is only loaded for the milestones that it was made for, and `play` starts no command. *Only tested:* noticing damage.
- A recording plays only after a notice. From then on, whatever you type, the audience gets its output from the section where it starts, with nothing lost, added or reordered. It only counts as completed once they've had all of it. *Only tested:* that a show switches at once and starts it at the matching section, and that the notice says that it's a recording.
- If a recorded answer ended with Enter, Ctrl-C or Ctrl-D, no other key finishes it. An answer that you gave the live command never carries into a later section. *Only tested:* counting those answers, what each key shows, that it waits only where you typed and not once the input has ended, and its pace, with each wait cut to a second.

**Typing**
- The same keys are queued for the stand-in and, until a switch, for the live command. The stand-in's leave that queue once each and in order, but for those that a switch drops. *Only tested:* that all your keys get as far as the queue, telling them from the terminal's replies, and passing them on in time.
- Of the keys that leave that queue, only those that are taken for a password's retry are ever dropped, and the rest stay in order. A stand-in that has reached a later milestone is never started on a retry. *Only tested:* knowing a retry, and whether the stand-in has asked again or gone on to another question.
- Until a switch, a Ctrl-C is held back from the stand-in unless the live command has reached a later milestone or completed, and the stand-in has reached the milestone at which you pressed it. A switch drops the keys from the first Ctrl-C that the live command hasn't got past, and none before it. *Only tested:* that the show drops them at its switch, and splitting a paste at its Ctrl-C.
- Other keys wait only behind a Ctrl-C or a retry, for a moment to space them out, or while the stand-in's echo is turned off and on. The exception is an unfinished password, which waits for its end if the stand-in reads whole lines. *Only tested:* that the wait for the echo comes to about a second.
- A key that's taken for a password's is never passed to the stand-in while its terminal reports that it echoes. *Only tested:* knowing a password prompt, reading and changing a terminal's echo, and delivering the keys. So it's tested, and not proved, that a password stays off the screen.

## What's only tested
Besides what's marked above: that a stand-in takes over at the matching place however early or late it asks its questions, unfreezing it, which rehearsals are saved, and stopping the processes. That a command's reported progress never falls is also checked on every call.

src/main.tests runs whole shows in simulated time, with drawn questions, keys, pauses and milestones, and checks recordings against a model. src/recorder.tests draws passwords of different lengths. src/muffler.tests draws when the stand-in changes its echo, and src/screen.tests uses a terminal emulator. test/ uses real commands, terminals and signals, and test/keys.py draws keys and modes to check the expected echo against a real terminal's. test/retries.py draws logins, with how each command asks and when the stand-in starts. test/projector.py reads the notice, the label and the hint from tmux's screen, and is skipped without tmux.
