# Notes

## Open questions about the spec
- **May a policy set leave a register unchecked?** "Every register in some policy set" could mean
  all sixteen, or those that the set lists. Here a set has to list all sixteen, so that a lost line
  can't loosen it, but its author may give a register the value `any`. A computed set never does.
- **Which hash?** The spec names none. It's SHA-256, for the registers and the digests.
- **Who protects the files?** The spec has no hardware that vouches for the log, and no encryption
  of the stored secret. So whoever can write the log or the policy, or read the secret's file, can
  get the secret.
- **Should a log mark its end, or have a largest size?** It does neither. So one that's cut off
  after a whole line, as when a pipe's writer dies, is judged as a shorter boot. An endless one,
  even the reference, ends the run with no report when memory runs out (exit code 102).
- **Should `policy` be told which file is the secret?** It isn't. Given that file by mistake, it
  shows the number of a bad line, or hashes of the secret if that reads as a log.

## Rules that must always hold
1. My secret is written only when every register of one policy set matches the boot. Matching a
   part of one set and a part of another isn't enough.
2. A boot that matches any set gets the secret, byte for byte, on a pipe of its own.
3. My secret goes to the unlocker's pipe and nowhere else. It's never in a report or an error, and
   is never written to the pipe that carries my reports.
4. Registers start as zeros, and an event changes only the register that it names, to the hash of
   the old value followed by the digest.
5. A refusal names exactly the registers that differ, and the earliest event whose register index
   or digest differs from the reference.
6. A log with an event that can't be read, such as one whose register is out of range, is rejected
   with that line's number. No event is skipped.
7. A policy computed from a trusted log accepts that boot, and none with other register values.
8. If I append what `policy` prints to any valid policy, the result is valid. It accepts every boot
   that it accepted before, the new boot, and no boot with other registers.

## Other rules
- Events are compared with the reference by their position, and stage names are ignored. If one log
  is the start of the other, they depart where the shorter one ends.
- Only the registers decide a release, so events for different registers may come in another order.
- A refusal lists the differing registers for every set, in the policy's order. Sets may share a name.
- The reference is read only after a refusal, so a broken one can't stop a good boot. The report then
  says why it can't be compared, and the exit code is still 1.
- A bad line anywhere in the log or the policy stops a release, even if an earlier set matches.
- A set that's all `any`, a policy with no sets, and an empty secret are errors.
- No policy is computed from a log with no events, since it would accept a boot that measured nothing.
- If an option is repeated, only its last value counts, so two `--policy` files aren't combined.
- A computed set is called `trusted` unless `--name` is given.
- An error never quotes a file's contents, and the secret's file is never read as the log, the
  policy or the reference of a release, under any name.
- If the secret's file is missing, a refusal is reported as usual. If the system can't look it up at
  all, no input can be told from it, so the run ends with that error and no report.
- A /dev/stdout whose links form a loop counts as missing. Any other failure to look it up is
  reported in the system's words, with exit code 3.
- The streams are checked after the secret is read, so a missing or empty secret is reported first.
