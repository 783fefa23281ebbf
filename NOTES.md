# Notes

## Open questions about the spec
- Which rehearsed pauses is a silence compared with? Comparing it with its own section's would notice a stall sooner, but could prompt for a pause that rehearsal saw in another section. So it's compared with the longest pause of all, even one spent waiting for the speaker to type.
- Does a rehearsal that hung count as "seen"? It doesn't, since one hang would then hide every later one.

## Rules that must always hold
1. The audience is told that the stand-in has taken over, before they see any of its output.
2. A switch never repeats a section that the live command completed.
3. A switch waits until the stand-in has reached the milestone that the live command has.
4. A pause no longer than one seen in rehearsal never prompts a switch.
5. Nothing switches unless I ask for it.
6. Both commands get what I type, and their errors go to my log and not to the audience.
