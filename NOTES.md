# Notes

## Open questions about the spec
- **Should the program be allowed to read any file, to make rule 13 complete?** If `--secret` names
  a link through /proc/self/root or /proc/self/cwd, Stet's runtime denies it, and prints a line of
  its own with that name (gap 15 of REVIEWS.md). That takes a link that really exists, so the value
  isn't a secret given by a slip, and the limits in package.stet stay as they are.

## Rules that must always hold
1. My secret is written only when every register of one policy set matches the boot. Matching a
   part of one set and a part of another isn't enough.
2. A boot that matches any set gets the secret, byte for byte, on a pipe of its own.
3. My secret goes to the unlocker's pipe and nowhere else. It's never in a report or an error, and
   is never written to the pipe that carries my reports. That takes a /dev/stderr, since a standard
   error that can't be looked up doesn't stop a release.
4. Registers start as zeros, and an event changes only the register that it names, to the hash of
   the old value followed by the digest.
5. A refusal names exactly the registers that differ, and the earliest event whose register index
   or digest differs from the reference.
6. A log with an event that can't be read, such as one whose register is out of range, is rejected
   with that line's number. No event is skipped.
7. A policy computed from a trusted log accepts that boot under every combination of the updates
   that I gave, if any, whatever the registers that I listed in `--any` hold. It accepts no boot
   with other values in the registers that I didn't list.
8. If I append what `policy` prints to any valid policy, the result is valid. It accepts every boot
   that it accepted before, the new boots, and no boot with other registers.
9. The updates file never decides a release, and never brings my secret into a report.
10. When the lines that `--updates` adds to a report blame an event, no combination agrees with the
    log up to and including that event.
11. An accepted updates file has no name with a character that I can't see.
12. Every computed set checks a register that my trusted log extends.
13. An error about my stored secret never quotes what I gave as `--secret`.

## Other rules
- A set lists all sixteen registers so that a lost line can't loosen it. A computed set has `any`
  for just the registers that `--any` lists.
- An `--any` list that's malformed, or has all sixteen registers, is reported before any file is
  read. A register's number may have leading zeros, there as in a log.
- Given the secret's file by mistake, `policy` shows the number of a bad line, or hashes of the
  secret if that reads as a log, or its names and hashes if it reads as updates to the log.
- Events are compared with the reference by their position, and stage names are ignored. If one log
  is the start of the other, they depart where the shorter one ends.
- Only the registers decide a release, so events for different registers may come in another order.
- A refusal lists the differing registers for every set, in the policy's order. Sets may share a name.
- The reference is read only after a refusal, so a broken one can't stop a good boot. The report then
  says why it can't be compared, and the exit code is still 1.
- The updates file is read only once a refusal has been compared with the reference, which is then
  its trusted log. If it can't be used, one added line says why, and the exit code is still 1.
- With `--updates`, a refusal's usual report comes first, whole. The added lines are about the
  combination from which the log departs latest. Not departing is latest of all, and the earliest
  combination wins a tie, so an update that explains nothing more isn't named.
- `policy` prints a set for every combination, even if two have the same values or the same name. It
  prints nothing if an input is bad, and reports the log's error first, then an `--any` list that
  has every register that the log extends, and then the updates file's error.
- Digests in the updates file are compared by value, whatever their case, and names byte for byte.
- A bad line anywhere in the log or the policy stops a release, even if an earlier set matches.
- A set that's all `any`, a policy with no sets, and an empty secret are errors.
- No policy is computed from a log with no events, since it would accept a boot that measured nothing.
- If an option is repeated, only its last value counts, so two `--policy` files aren't combined,
  and nor are two `--any` lists. An earlier list isn't checked.
- A computed set is called `trusted` unless `--name` is given.
- An error never quotes a file's contents, and the secret's file is never read as the log, the
  policy, the reference or the updates of a release, under any name.
- An error about another input names that input as its own option gave it, even if `--secret` has
  the same value.
- If the secret's file is missing, a refusal is reported as usual. If the system can't look it up at
  all, no input can be told from it, so the run ends with that error and no report.
- A /dev/stdout whose links form a loop counts as missing. Any other failure to look it up is
  reported in the system's words, with exit code 3.
- The streams are checked after the secret is read, so a missing or empty secret is reported first.
