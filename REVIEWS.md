# Reviews
Both bugs below have since been fixed, and so have gaps 3, 5, 9 and 13. The other gaps still stand.

## 2027-01-07, of commit cc97cde
One bug was found. The commands below use the functions and files of README.md's example.

### Bug: an updates file with a byte order mark unlocks boots that weren't allowed
Some editors begin a UTF-8 file with this mark, which can't be seen. It shows in two ways.

```sh
bom() { printf '\357\273\277'; }
log v1 linux7 initrd6 > half.log  # the new kernel with the old initrd

# (a) An update that's commented out is allowed.
{ bom; echo "#linux7 $(digest linux6) $(digest linux7)"; } > updates.txt
bootgate policy good.log --updates updates.txt > boot.policy
unlock half.log

# (b) Half of an update is allowed.
{ bom
  echo "linux7 $(digest linux6) $(digest linux7)"
  echo "linux7 $(digest initrd6) $(digest initrd7)"
} > updates.txt
bootgate policy good.log --updates updates.txt > boot.policy
unlock half.log
```

**The right answer:** half.log gets no secret, as when the mark is left out. README.md says that
comments are skipped, and that an update is applied whole or not at all. Rule 7 of NOTES.md allows
no other boot. Rejecting line 1 would do too, as happens to a policy with the mark. NOTES.md does
compare names byte for byte, but the owner didn't type the mark as a part of a name.

**What it did:** both times, `policy` exited with 0 and no warning, and `unlock` printed the secret.
In (a) the policy has a set that shows as `trusted+#linux7`. In (b) it has four sets in place of
two, and two of them show as `trusted+linux7`.

### Gaps for the owner to decide
Each of these was seen, and could hurt a user, though several are limits that README.md gives.
1. **A failed `policy` can lock out every boot.** With `>> boot.policy` and a limit on the file's
   size, as on a full disk, it exited with 3 and left a part of a set. The boot that had unlocked
   then ended with exit code 2. With `> boot.policy` and the slip `--any '1, 2'`, the policy was
   left empty. README.md's example writes to the live policy in both ways.
2. **An unchecked register can hide the real fault in a report.** With `--any 1`, a boot counter as
   event 1, an allowed kernel and a tampered initrd, the report blames the counter, and `--updates`
   adds "no update explains more of the log". Its list of registers is right. If the counter comes
   first, every refusal will blame it.
3. **`--any` can give a set that accepts an empty log,** without a warning. After
   `policy good.log --any 0,4,9`, `--log /dev/null` got the secret. NOTES.md already asks about it.
4. **A file that's cut after a whole line isn't noticed.** An updates file that lost its initrd line
   gave a policy that unlocks half.log. A trusted log that lost its end gave one that refuses the
   real boot, and a boot's log that lost its last, bad event got the secret.
5. **`policy --updates` takes minutes on a long log, even for an unchecked register.** Twelve boot
   events with an update each, and 200,000 more in register 10, took 236 s with `--any 10`. Without
   those 200,000, the same bytes were printed in 0.03 s.
6. **The secret can still reach a log.** It went to the reports' pipe in a root folder with no
   /dev/stderr, and to the reports' file through two pipes that ended there. A secret that reads as
   a valid input is quoted if `policy` is given its file, or `release` a copy of it.
7. **One pipe named for two options is empty for the second,** with no warning. So
   `--log /dev/stdin --reference /dev/stdin` blamed event 1, which was good, and
   `policy /dev/stdin --updates /dev/stdin` found no updates.
8. **An endless reference or updates file loses the whole report,** and ends with exit code 102.

### What else was tried, and was right
- README.md's example, and 5,000 random cases against a new model in Python, which compared the
  policy, the secret and the whole report byte for byte. They had rival updates, ties, `--any`, bad
  lines of updates, CR LF, tabs, capital hex digits, and stages and sets with confusing names.
- About fifty command lines, most with an odd or repeated `--any`.
- Files that were cut inside a line, doubled, empty, folders, links, loops, pipes or the secret's
  own, names that aren't UTF-8, control characters in a stage, and the program piped into itself.
- Closed, full and non-blocking streams, a reader that stops early, and a secret of 200 MB.
- A million events with a million lines of updates, whose digests were nearly alike, and a refusal
  against 4,096 sets. Each took under 2 s.

## 2027-01-07, a second review, of commit 627818c
The code is the same as above, so that bug and those gaps still stand. One more bug was found. This
review ran the program that `stet release` builds, and its commands use README.md's example too.

### Bug: a refusal with `--updates` takes minutes if the log repeats an updated digest
The log measures one module again and again, and then twelve other things. The updates file has
twelve lines, and one of them is for that module.

```sh
boot() {
  yes "$(measure module 10 mod1)" | head -n 1000000
  for n in $(seq 11); do measure "stage$n" 4 "old$n"; done
  measure init 9 "$1"
}
boot init1 > good.log
boot rootkit > bad.log
bootgate policy good.log > boot.policy
for n in $(seq 11); do echo "u$n $(digest "old$n") $(digest "new$n")"; done > eleven.txt
{ cat eleven.txt; echo "init2 $(digest init1) $(digest init2)"; } > quick.txt
{ cat eleven.txt; echo "mod2 $(digest mod1) $(digest mod2)"; } > slow.txt

time unlock bad.log --updates quick.txt
time unlock bad.log --updates slow.txt
```

**The right answer:** each run reports in about a second. README.md says that a refusal compares a
million events under all 4,096 combinations in that time, unless the updates have a million lines.

**What it did:** the first run took 0.6 s, and the second took 191 s to print the same report, which
was right. A minute in, it had printed nothing, not even the registers, so a boot with a time limit
would lose the whole report. A log like this with 100,000 events took 15 s.

### More gaps for the owner to decide
Each of these was seen. The numbers go on from the list above.

9. **Other unseen characters do what the byte order mark does,** so dropping a mark from the file's
   start won't be enough. A zero-width space (U+200B), a word joiner (U+2060), a soft hyphen
   (U+00AD) or a mark on a later line, as from joining two files, each split an update in two. With
   U+200B or a mark before its `#`, a later line that was commented out unlocked half.log.
10. **A comment can swallow an update's line,** with exit code 0. `cat a b`, where a ends in a
    comment with no line break, lost b's first line, and the old kernel with the new initrd got the
    secret. A file whose lines end in CR alone, and whose first is a comment, had no updates.
11. **An update can't tell apart two stages that have one digest,** such as an empty command line
    and an empty configuration. After an update meant for the command line, that boot was refused
    and the unchanged configuration was blamed, while a boot with both changed got the secret. That
    is README.md's rule, but `policy` doesn't say when a line changes several stages.
12. **A harmless change of order hides the real fault,** much as in gap 2. With the firmware's and
    the kernel's events swapped, which a release allows, and a bad initrd, event 1 was blamed.
13. **A secret given in place of its file's name is printed.** `--secret "$(cat disk.key)"` gave the
    error `open sesame: no such file or folder`.
14. **`release … -h` exits with 0 and writes its help to the unlocker,** even for a bad boot. By
    README.md's table, a script would take that to mean that the secret was written.
15. **Stet's own limits on access refuse a few good paths.** A link to the secret was denied when it
    was named through /proc/self/root or /proc/self/cwd, and so was a named pipe whose full path is
    over 4,096 bytes. With that pipe as standard error, and a short hard link to it as standard
    output, the sharing wasn't noticed, and the secret went into the reports' pipe.

### What else was tried, and was right
- The 23 given cases, and 20,000 damaged logs and policies against a new model in Python, which
  compared the exit code, the output and the line that was blamed. They had lost, doubled, swapped
  and commented lines, NULs, lone CRs, and numbers that overflow or are written in other ways.
- A report of 5 MB to a pipe, a terminal and a socket whose reader stalled or was slow for 15 s.
  Eight signals during a read, a report and a policy. SIGQUIT while writing a secret left no core.
- Pipes whose writer came late or paused, a deleted pipe, one pipe under two names, a policy that
  was renamed into place and a log that grew during the run, and four appends by `policy` at once.
- Seventeen odd file names, escapes in a name, `..` after a link, a deleted working folder, an
  option whose value is missing, an updates file in UTF-16, and 50 MB of address space.
