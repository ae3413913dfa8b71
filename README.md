# bootgate

Releases an appliance's disk secret only if it booted the expected components. It replays the boot's
event log into sixteen registers. They start as zeros, and each event replaces one with the SHA-256
of its old value followed by the event's digest. If the registers match a set in the policy, the
secret is written to a pipe. Otherwise it reports the registers that differ, and the first event at
which the log departs from a known-good one.

It trusts its files: the boot chain has to protect the log, the policy and the stored secret.
Whoever can write either of the first two, or read the third, can get the secret.

## Running it
Build it with `stet release -o out/bootgate`, and put that folder on your PATH. Then:

```sh
digest() { printf %s "$1" | sha256sum | cut -d' ' -f1; }
measure() { echo "$1 $2 $(digest "$3")"; }
log() { measure firmware 0 "$1"; measure kernel 4 "$2"; measure initrd 9 "$3"; }
log v1 linux6 initrd6 > good.log
log v2 linux7 initrd7 > next.log
printf 'open sesame' > disk.key

# `cat` stands in for the unlocker.
unlock() {
  bootgate release --policy boot.policy --reference good.log --secret disk.key --log "$@" | cat
}

bootgate policy good.log --name current > boot.policy
unlock good.log  # prints the secret
unlock next.log  # reports registers 0, 4 and 9, and event 1

# Allow two updates ahead of time: the firmware, and the kernel with its initrd.
cat > updates.txt <<END
fw2    $(digest v1)      $(digest v2)
linux7 $(digest linux6)  $(digest linux7)
linux7 $(digest initrd6) $(digest initrd7)
END

# This adds the sets jan, jan+fw2, jan+linux7 and jan+fw2+linux7.
bootgate policy good.log --name jan --updates updates.txt >> boot.policy
unlock next.log  # prints the secret
log v2 linux6 initrd6 > rolled-back.log
unlock rolled-back.log  # prints the secret

# A tampered kernel is refused. The usual report blames event 1, the allowed firmware, and then adds
# "with fw2, the log first departs from the reference at event 2:" and the kernel's lines.
log v2 rootkit initrd7 > bad.log
unlock bad.log --updates updates.txt

# Once the updates are there to stay, trust the new log alone.
mv next.log good.log
bootgate policy good.log --name current > boot.policy
unlock rolled-back.log  # is refused

# Leave register 1 unchecked, since a boot counter changes it every time.
{ cat good.log; measure counter 1 42; } > counted.log
unlock counted.log  # reports register 1
bootgate policy good.log --name current --any 1 > boot.policy
unlock counted.log  # prints the secret
```

`policy --any LIST` prints `any` for the listed registers in every set, so they may hold anything.
LIST is register numbers with commas between them and no spaces, such as `7,1,12`, in any order and
with any repeats. The events of those registers still have to be valid, and a refusal still compares
them with the reference, so it may blame one. A list that has every register that the log extends is
refused, since its sets would accept a boot that measured nothing. **Leave the registers that
measure your components off the list,** or any component will do there.

The secret goes to standard output, byte for byte, and only if /dev/stdout shows that to be a pipe.
No option names the pipe, so for a named one, use `> FIFO`.

Reports and errors go to standard error, so the secret is withheld if /dev/stderr shows that to be
the same pipe, as after `2>&1 | tee`. To keep the reports, use `2> boot.txt`. The program can't know
who reads any other pipe: if standard output is a container's log, and standard error is a different
pipe, the secret goes into that log.

An error about the stored secret says `--secret` in place of the file's name, as in
`bootgate: --secret: no such file or folder`, in case you gave the secret itself there.

**An early boot image** needs /dev/stdout and /dev/stderr to lead to the program's own streams. On
Linux, mount /proc, and link them to /proc/self/fd/1 and /proc/self/fd/2. Without /dev/stdout, a
good boot ends with exit code 3, and says that it's missing. Without /dev/stderr, a shared pipe
isn't noticed, and gets the secret. If a standard stream is closed, the image needs /dev/null too,
or the program exits with 2 before it starts.

| Exit code | Meaning |
|-|-|
| 0 | The secret or the policy was written |
| 1 | The boot matches no policy set |
| 2 | An argument or a file is wrong. A bad line is given by its number |
| 3 | The output couldn't be written, or the secret's can't be checked or isn't a pipe of its own |

## Files
A **log** has a line `STAGE REGISTER DIGEST` for each event: one word, a number from 0 to 15, and 64
hex digits. Blank lines are skipped, and there are no comments. A log has no end mark, so one that's
cut off after a whole line is judged as a shorter boot. It has no largest size, so an endless one,
even the reference, ends the run with no report when memory runs out (exit code 102).

A **policy** has one or more sets. Each is a line `set NAME`, and then sixteen lines
`REGISTER VALUE`, for registers 0 to 15 in order. A value is 64 hex digits, or `any` to leave that
register unchecked. Blank lines and lines that begin with `#` are skipped. `policy` prints an empty
line before each set, so you can append them whether or not the file ends with a line break.

An **updates** file, for `--updates`, has lines `NAME OLD NEW`: a name of the ASCII characters `!`
to `~`, and two digests. Blank lines and comments are as in a policy, and it may have no updates.
Lines with the same name are one update, which is applied whole or not at all. It gives the digest
NEW to every event whose digest is OLD in the trusted log as given, which for `release` is the
reference. A line is bad if it has another form, no event has its OLD, its NEW equals its OLD, its
update already gave that OLD, or it begins a thirteenth update. Nothing is dropped or repaired, so a
byte order mark makes its line bad, even before a `#`. Like a log, the file has no largest size, so
an endless one ends a refusal with no report (exit code 102).

Two updates that share an OLD are rivals. A **combination** is any choice of updates with no two
rivals, and they're ordered like binary numbers: none, a, b, a+b, c, a+c and so on. `policy` prints
a set for each. `release` reads the file only after a refusal, and adds to its report how the log
compares with the combination that it follows longest, or that no update explains more of it.

## How far it's checked
**Proved,** from the bytes that are read from the named files to the bytes that are written.

Releasing the secret:
- The secret is read and written only after the log replays to every value of one set in the policy.
- Registers start as zeros, and each event extends only the register that it names.
- A boot that matches a set gets the secret, unless a file or the output is at fault. A file is at
  fault if the log or the policy is unreadable, invalid or the secret's own file, or if the secret
  is unreadable or empty. The output is at fault if it can't be looked up, isn't a pipe, is standard
  error's pipe, or fails.
- A release writes just the bytes of the `--secret` file, once, and only if /dev/stdout is a pipe.
  It withholds them if /dev/stderr is found to be that same pipe.
- It says that /dev/stdout is missing, that the output isn't a pipe, or that the pipe is shared,
  only if that's what it found.
- A release's reports and errors tell nothing about the secret, except that it's empty or the system
  couldn't read or write it. The secret's file is never read as another input, even through a link.
- An error in finding or reading the secret has only `--secret` and a reason, and never that
  option's value.

Reading files:
- A log is accepted exactly when all its lines are blank or valid events, and every event is kept,
  in order. Otherwise the error gives the number of the first bad line.
- A policy is accepted exactly when it has the format above and each set checks a register. Every
  set is kept, with the name and values that its lines give.
- An updates file is accepted exactly when it has no bad line, and its updates are then just what
  its lines give, in order. Otherwise the error gives the number of the first bad line.
- Every update's name has only the ASCII characters `!` to `~`.
- Each option's file is opened at most once, so it may be a pipe that no other option names.

Explaining a refusal:
- A refusal lists exactly the registers that differ from each set. It then shows the earliest event
  at which the log departs from the reference, even in an unchecked register. Or else it says that
  none does, or that the reference couldn't be used.
- A release reads the updates only after a refusal. If the reference was compared, the report ends
  with why the updates can't be used, or with the combination that the log follows longest. The
  earliest combination wins a tie.
- If those added lines blame an event, no combination agrees with the log up to and including it.

Computing a policy:
- Given valid inputs and a log that has an event, `policy` prints one set for each combination, in
  order and with its name, unless `--any` lists every register that the log extends, or the output
  fails. Without updates, that's one set.
- Each set checks a register that the log extends.
- Each set accepts the trusted boot under its combination, whatever the registers that `--any` lists
  hold. It accepts no boot that differs from that one in another register.
- If all of that output is appended to a valid policy, the result is valid. It accepts just the
  boots that it did before, and those that the new sets accept.

Both commands:
- A command that runs exits with the code in the table above, and prints its report or its error's
  message. A command line that's rejected gets the standard library's message and code.
- No input makes it panic.

**Where the proofs stop.**
- They trust Stet's standard library and the system to parse the command line, read and write, print
  a message, and say whether two files are one and whether the output is a pipe. SHA-256 comes from
  that library too, which says that no cryptographer has reviewed it.
- They don't cover a run that exhausts its memory or never ends, as one on an endless input does, or
  what a run's timing gives away.
- They're about a file's bytes, which may not be what an editor shows. Only a line feed ends a line,
  so a comment goes on past a lone carriage return.
- If `policy` fails while it writes, it may leave a part of a set, and a policy with that stops
  every boot. So add to a copy of the policy, and put it in place only after exit code 0.
- Only the file that `--secret` names is known to be the secret. A copy of it is read like any other
  input, and `policy` reads whichever file it's given.
- Stet's runtime denies a link that's named through /proc/self/root or /proc/self/cwd, and prints a
  line of its own with that name, even for `--secret`.

**Enforced by the compiler:** only the release layer can look inside the loaded secret, and nothing
that holds it can print to standard error. The parsing, replay and policy layers can't do any input
or output.

**Checked at run time:** that `--name` is one word, and that `--any` lists only registers, and not
all of them.

**Only tested:** which line of a bad policy is blamed, which problem is given for a bad line of any
file, which characters beyond ASCII the name of a set may have, that an `--any` list that's
malformed or has all sixteen gets exit code 2 and an error that names the option, the exact layout
of a computed set, and that no computed set accepts an empty log, which rests on SHA-256. Whole runs
are compared with a simple model, and with each other under different secrets. The built program is
run on real pipes, with each kind of standard error, in a root folder with no /dev (if the tests run
as root), on inputs that are swapped for the secret as it runs, on a policy of 10,000 sets, on
twelve updates, and against Python's hashlib on a million events, which take under a second and
300 MB. It's timed with twelve updates on long logs of many shapes.

**Speed with updates.** `policy` computes all 4,096 sets for a million events in about a second,
unless **a long register is both checked and updated.** From its first event that an update
replaces, that register is replayed for each combination, and 70,000 such events take about a
minute. A refusal compares a million events under all of the combinations in about a second, however
often the log repeats a digest. Each 10,000 different digests that the updates replace can add a
second or two to that.
