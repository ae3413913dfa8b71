# Notes

## Rules that must always hold
1. My secret is written only when every register of one policy set matches the boot. Matching a
   part of one set and a part of another isn't enough, and the reference and the updates have no
   say. A boot that matches any set gets the secret, byte for byte, on a pipe of its own.
2. My secret goes to the unlocker's pipe and nowhere else, so it's never written to the pipe that
   carries my reports. README.md's limits say when that pipe can't be recognized.
3. My secret is never in a report or an error. So an error never quotes a file's contents, and a
   release never reads the secret's file as another input, under any name. An error about the
   secret never quotes what I gave as `--secret`, with the one exception in README.md's limits.
4. Registers start as zeros, and an event changes only the register that it names, to the hash of
   the old value followed by the digest.
5. A refusal names exactly the registers that differ, and the earliest event whose register index
   or digest differs from the reference. When the lines that `--updates` adds blame an event, no
   combination agrees with the log up to and including that event.
6. A log with an event that can't be read, such as one whose register is out of range, is rejected
   with that line's number. No event is skipped.
7. A policy computed from a trusted log accepts that boot under every combination of the updates
   that I gave, if any, whatever the registers that I listed in `--any` hold. It accepts no boot
   with other values in the registers that I didn't list, and each of its sets checks a register
   that my trusted log extends.
8. If I append what `policy` prints to any valid policy, the result is valid. It accepts every boot
   that it accepted before, the new boots, and no boot with other registers.
9. An accepted updates file has no name with a character that I can't see.

## Other rules
Options and files:
- If an option is repeated, only its last value counts, and the earlier ones aren't checked. So two
  `--policy` files aren't combined, and nor are two `--any` lists.
- A register's number may have leading zeros.
- Digests are compared by value, whatever their case, and the names of updates byte for byte.
- A bad line anywhere in the log or the policy stops a release, even if an earlier set matches.

Refusals:
- Events are compared with the reference by their position, and stage names are ignored. If one log
  is the start of the other, they depart where the shorter one ends.
- A refusal lists the sets in the policy's order. Sets may share a name.
- If the reference or the updates can't be used, one line of the report says why, and the exit code
  is still 1. The updates aren't read if the reference can't be compared.
- A combination from which the log never departs counts as the one that it follows longest.

Computing a policy:
- A computed set is called `trusted` unless `--name` is given. Every combination gets a set, even
  if two have the same values or the same name.
- `policy` prints nothing if an input is bad, and a log with no events is bad. It reports the first
  of these: an `--any` list that's malformed or has all sixteen registers, the log's error, a list
  that has every register that the log extends, and the updates file's error.
- Given the secret's file by mistake, `policy` shows the number of a bad line, or hashes of the
  secret if that reads as a log, or its names and hashes if it reads as updates to the log.

The secret's file and the streams:
- If the secret's file is missing, a refusal is reported as usual. If the system can't look it up at
  all, no input can be told from it, so the run ends with that error and no report.
- A missing or empty secret is reported before any fault in the streams.
- A /dev/stdout whose links form a loop counts as missing. Any other failure to look it up is
  reported in the system's words, with exit code 3.
