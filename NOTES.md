# Notes

## Open questions about the spec
- Which rehearsed pauses is a silence compared with? Comparing it with its own section's would notice a stall sooner, but could prompt for a pause that rehearsal saw in another section. So it's compared with the longest pause of all, even one spent waiting for the speaker to type.
- Does a rehearsal that hung count as "seen"? It doesn't, since one hang would then hide every later one.

## Rules that must always hold
1. The audience is told that the stand-in has taken over, before they see any of its output.
2. A switch never repeats a section that the live command completed.
3. A switch waits until the stand-in has reached the milestone that the live command has.
4. A pause no longer than one seen in rehearsal never prompts a switch.
5. Nothing switches unless I ask for it.
6. Both commands get what I type, and their errors go to my log and not to the audience.
7. A stand-in that asks the same questions and prints the same milestones can take over at the matching place, whether it asks before or after I answer, so long as it doesn't throw my answer away.

## Other rules
- A switch shows the unfinished section again from its start, and stops the live command for good.
- While a switch waits, the audience still sees the live command, and any milestone that it reaches moves the place to switch at. A request can't be taken back, but lapses if the live command completes.
- A later milestone counts for any that a command left out before it.
- A line counts as a milestone once it ends, or its command does. The echo of an answer to a question isn't one by itself, but that of other typing counts like any other line. A line of over 64 KiB never counts.
- A question is answered by Enter or Ctrl-D, or by any key if the command reads single keys. One that the live command leaves on the screen when it ends can still be answered, and after a switch the stand-in's own questions count too.
- Only the latest 1,000 answered questions that a command hasn't asked are remembered.
- A pause ends when the live command prints or the speaker types, in a rehearsal and in a show. Errors don't end one. An offer is taken back when its pause ends.
- A live command that ends without completing prompts an offer at once. Ctrl-C, Ctrl-\ or the end of the input then ends the show.
- With no rehearsal, a show warns the speaker as it starts, and no silence prompts an offer.
- A stand-in that has ended without completing can take over only if it got to a later milestone than the live command.
- What the stand-in has already printed is replayed at its own pace, with each wait cut to a second. Typing skips to its latest output. If it gets about 16 MiB ahead, it's made to wait.
- The stand-in's terminal doesn't echo what's typed at the live command's password prompt. A stand-in that does its own echoing isn't prevented.
- When piped input ends, each command gets the end of input once, as from Ctrl-D.
- A rehearsal has no switch. It's saved if the live command completes, and then waits for the stand-in, and exits with 1 unless that completes too.
- When a command ends or is stopped, so does every process that it started. One that's stopped gets SIGTERM, and is killed two seconds later.
- A log that can't be written to doesn't end a show. That's reported afterward.
- Output that's piped has a terminal's CR LF line ends, and the notices, but no label or hint.
