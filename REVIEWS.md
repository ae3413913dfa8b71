# Reviews

## 2027-01-07, of commit cc97cde
One bug was found. The commands below use the functions and files of README.md's example.

### Bug: an updates file with a byte order mark unlocks boots that weren't allowed
Some editors begin a UTF-8 file with this mark, which can't be seen. It shows in two ways.

```sh
bom() { printf '\357\273\277'; }
log v1 linux7 initrd6 > half.log  # the new kernel with the old initrd

# (a) An update that's commented out is allowed.
{ bom; echo "#linux7 $(digest linux6) $(digest linux7)"; } > updates.txt
bootgate policy good.log --updates updates.txt > boot.policy
unlock half.log

# (b) Half of an update is allowed.
{ bom
  echo "linux7 $(digest linux6) $(digest linux7)"
  echo "linux7 $(digest initrd6) $(digest initrd7)"
} > updates.txt
bootgate policy good.log --updates updates.txt > boot.policy
unlock half.log
```

**The right answer:** half.log gets no secret, as when the mark is left out. README.md says that
comments are skipped, and that an update is applied whole or not at all. Rule 7 of NOTES.md allows
no other boot. Rejecting line 1 would do too, as happens to a policy with the mark. NOTES.md does
compare names byte for byte, but the owner didn't type the mark as a part of a name.

**What it did:** both times, `policy` exited with 0 and no warning, and `unlock` printed the secret.
In (a) the policy has a set that shows as `trusted+#linux7`. In (b) it has four sets in place of
two, and two of them show as `trusted+linux7`.

### Gaps for the owner to decide
Each of these was seen, and could hurt a user, though several are limits that README.md gives.
1. **A failed `policy` can lock out every boot.** With `>> boot.policy` and a limit on the file's
   size, as on a full disk, it exited with 3 and left a part of a set. The boot that had unlocked
   then ended with exit code 2. With `> boot.policy` and the slip `--any '1, 2'`, the policy was
   left empty. README.md's example writes to the live policy in both ways.
2. **An unchecked register can hide the real fault in a report.** With `--any 1`, a boot counter as
   event 1, an allowed kernel and a tampered initrd, the report blames the counter, and `--updates`
   adds "no update explains more of the log". Its list of registers is right. If the counter comes
   first, every refusal will blame it.
3. **`--any` can give a set that accepts an empty log,** without a warning. After
   `policy good.log --any 0,4,9`, `--log /dev/null` got the secret. NOTES.md already asks about it.
4. **A file that's cut after a whole line isn't noticed.** An updates file that lost its initrd line
   gave a policy that unlocks half.log. A trusted log that lost its end gave one that refuses the
   real boot, and a boot's log that lost its last, bad event got the secret.
5. **`policy --updates` takes minutes on a long log, even for an unchecked register.** Twelve boot
   events with an update each, and 200,000 more in register 10, took 236 s with `--any 10`. Without
   those 200,000, the same bytes were printed in 0.03 s.
6. **The secret can still reach a log.** It went to the reports' pipe in a root folder with no
   /dev/stderr, and to the reports' file through two pipes that ended there. A secret that reads as
   a valid input is quoted if `policy` is given its file, or `release` a copy of it.
7. **One pipe named for two options is empty for the second,** with no warning. So
   `--log /dev/stdin --reference /dev/stdin` blamed event 1, which was good, and
   `policy /dev/stdin --updates /dev/stdin` found no updates.
8. **An endless reference or updates file loses the whole report,** and ends with exit code 102.

### What else was tried, and was right
- README.md's example, and 5,000 random cases against a new model in Python, which compared the
  policy, the secret and the whole report byte for byte. They had rival updates, ties, `--any`, bad
  lines of updates, CR LF, tabs, capital hex digits, and stages and sets with confusing names.
- About fifty command lines, most with an odd or repeated `--any`.
- Files that were cut inside a line, doubled, empty, folders, links, loops, pipes or the secret's
  own, names that aren't UTF-8, control characters in a stage, and the program piped into itself.
- Closed, full and non-blocking streams, a reader that stops early, and a secret of 200 MB.
- A million events with a million lines of updates, whose digests were nearly alike, and a refusal
  against 4,096 sets. Each took under 2 s.
