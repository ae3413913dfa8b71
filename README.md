# bootgate

bootgate gives an appliance's disk secret to its unlocker only if the machine booted the expected
components.

Each stage of the boot adds an event to a log, with a register's number and the digest of what the
stage measured. bootgate replays that log into sixteen registers. They start as zeros, and each
event replaces one with the SHA-256 of its old value followed by the event's digest. If the
registers match a set of values in your policy, it writes the secret to a pipe. Otherwise it reports
the registers that differ, and the first event at which the log departs from a known-good log, the
reference.

It trusts its files, so the boot chain has to protect the log, the policy and the stored secret.
Whoever can write either of the first two, or read the third, can get the secret.

## A first example
Build it with `stet release -o out/bootgate`, and put that folder on your PATH. Then, in an empty
folder, make up a secret and the log of a boot that you trust, and compute a policy from that log:

```sh
digest() { printf %s "$1" | sha256sum | cut -d' ' -f1; }
boot() {
  echo "firmware 0 $(digest "$1")"
  echo "kernel 4 $(digest "$2")"
  echo "initrd 9 $(digest "$3")"
}

echo 'open sesame' > disk.key
boot v1 linux6 initrd6 > good.log
bootgate policy good.log > new.policy && mv new.policy boot.policy
```

Always write a policy to a copy like this, and move it into place only after exit code 0. A run that
fails can leave its output empty or cut short, and a policy like that stops every boot.

The good boot gets the secret. Here `cat` stands in for the unlocker:

```sh
unlock() {
  bootgate release --policy boot.policy --reference good.log --secret disk.key --log "$@" | cat
}

unlock good.log
```
```text
open sesame
```

A boot with another kernel gets no secret, and a report goes to standard error:

```sh
boot v1 rootkit initrd6 > bad.log
unlock bad.log
```
```text
bootgate: the boot matches no policy set, so the secret wasn't released
set trusted:
  register 4 differs
    expected 3beaba4c432ba49fe58ce3ffabcdc79749d16e89717f84119744e2029b2e6485
    actual   b97cf9234c6f987ab302b66fe54d42aa296f1c9be7e76da1fe0acc1325a3214e
the log first departs from the reference at event 2:
  log        line 2: kernel 4 189ca7f3ff5335190ea4ecedaaad8e9613c8165bf99d563a82b1033af59c0e37
  reference  line 2: kernel 4 4b206a772b5805c3fc374807eb146d39a8a0b5910303198fe4ae03a4a553bc5e
```

## Allowing updates ahead of time
An updates file says which digests each update replaces. This one has an update to the firmware, and
one to the kernel with its initrd. `policy` prints a set for each combination of them, which you can
append to a copy of the policy:

```sh
cat > updates.txt <<END
fw2    $(digest v1)      $(digest v2)
linux7 $(digest linux6)  $(digest linux7)
linux7 $(digest initrd6) $(digest initrd7)
END

cp boot.policy new.policy &&
  bootgate policy good.log --name jan --updates updates.txt >> new.policy &&
  mv new.policy boot.policy
grep '^set' boot.policy
```
```text
set trusted
set jan
set jan+fw2
set jan+linux7
set jan+fw2+linux7
```

The machine now unlocks with either update, with both or with neither. If a boot has the new
firmware and a tampered kernel, the usual report blames the firmware, since that's the first event
that differs. Give `release` the updates too, and it adds lines that blame the kernel:

```sh
boot v2 rootkit initrd6 > bad.log
unlock bad.log --updates updates.txt 2> report.txt
tail -n 3 report.txt
```
```text
with fw2, the log first departs from the reference at event 2:
  log        line 2: kernel 4 189ca7f3ff5335190ea4ecedaaad8e9613c8165bf99d563a82b1033af59c0e37
  reference  line 2: kernel 4 4b206a772b5805c3fc374807eb146d39a8a0b5910303198fe4ae03a4a553bc5e
```

Those lines compare the log with the combination that it follows longest, or say that no update
explains more of it. Once the updates are there to stay, make the new boot's log the reference, and
compute the policy from it alone, as in the first example. The old boots are then refused.

## Leaving a register unchecked
Some registers change on every boot, such as one that measures a boot counter. `--any` leaves them
unchecked in every set that it prints:

```sh
bootgate policy good.log --any 1 > new.policy && mv new.policy boot.policy
{ cat good.log; echo "counter 1 $(digest 42)"; } > counted.log
unlock counted.log
```
```text
open sesame
```

The list is register numbers with commas between them and no spaces, such as `7,1,12`, in any order
and with any repeats. The events of those registers still have to be valid. A list that has every
register that the log extends is refused, since its sets would accept a boot that measured nothing.
**Leave the registers that measure your components off the list,** or any component will do there.

## Output and exit codes
The secret goes to standard output, byte for byte, and only if /dev/stdout shows that to be a pipe.
No option names the pipe, so for a named one, use `> FIFO`.

Reports and errors go to standard error, so the secret is withheld if /dev/stderr shows that to be
the same pipe, as after `2>&1 | tee`. To keep the reports, use `2> report.txt`. An error about the
stored secret says `--secret` in place of the file's name, as in
`bootgate: --secret: no such file or folder`, in case you gave the secret itself there.

| Exit code | Meaning |
|-|-|
| 0 | The secret, the policy or the help was written |
| 1 | The boot matches no policy set |
| 2 | An argument or a file is wrong. A bad line is given by its number |
| 3 | The output couldn't be written, or the secret's can't be checked or isn't a pipe of its own |

**An early boot image** needs /dev/stdout and /dev/stderr to lead to the program's own streams. On
Linux, mount /proc, and link them to /proc/self/fd/1 and /proc/self/fd/2. Without /dev/stdout, a
good boot ends with exit code 3, and says that it's missing. If a standard stream is closed, the
image needs /dev/null too, or the program exits with 2 before it starts.

## Files
A **log** has a line `STAGE REGISTER DIGEST` for each event: one word, a number from 0 to 15, and 64
hex digits. Blank lines are skipped, and there are no comments. The **reference** is a log too. Only
the registers decide a release, so the reference and the updates are read only after a refusal.

The **secret** is a file of any bytes, and can't be empty.

A **policy** has one or more sets. Each is a line `set NAME`, and then sixteen lines
`REGISTER VALUE`, for registers 0 to 15 in order. A value is 64 hex digits, or `any` to leave that
register unchecked, but a set can't be all `any`. Blank lines and lines that begin with `#` are
skipped. `policy` prints an empty line before each set, so you can append them whether or not the
file ends with a line break.

An **updates** file has lines `NAME OLD NEW`: a name of the ASCII characters `!` to `~`, and two
digests. Blank lines and comments are as in a policy, and it may have no updates. Lines with the
same name are one update, which is applied whole or not at all. It gives the digest NEW to every
event whose digest is OLD in the trusted log as given, which for `release` is the reference. A line
is bad if it has another form, no event has its OLD, its NEW equals its OLD, its update already gave
that OLD, or it begins a thirteenth update. Nothing is dropped or repaired, so a byte order mark
makes its line bad, even before a `#`.

Two updates that share an OLD are rivals. A **combination** is any choice of updates with no two
rivals, and they're ordered like binary numbers: none, a, b, a+b, c, a+c and so on. If a log follows
several of them equally far, a report is about the earliest.

## What's proved, and what's only tested
Stet proves the following for every input, from the bytes that are read to the bytes that are
written.

**Only an allowed boot gets the secret.** The secret isn't written, or even read, until the log has
replayed, as described above, to every value of one set in the policy. Such a boot does get it,
unless something is wrong with the log, the policy, the secret's file or the output. The output is
the bytes of that file, once. They're written only if /dev/stdout is a pipe, and /dev/stderr wasn't
found to be the same one.

**A release's messages don't give the secret away.** They tell nothing about it, except that it's
empty or that the system couldn't read or write it. The program's errors about it never repeat what
you gave as `--secret`, and its file is never read as another input, even through a link.

**Files are read as they're written.** A log, a policy or an updates file is accepted exactly when
it has the format above, and every event, set and update in it is kept, in order. An error in a log
or an updates file gives the number of the first bad line. Each option's file is opened at most
once, so it may be a pipe.

**A report is accurate.** It lists exactly the registers that differ from each set. It then shows
the earliest event that departs from the reference, or says that none does, or why the reference
can't be used. The lines that `--updates` adds are about the combination that the log follows
longest, or say why the updates can't be used. If they blame an event, no combination agrees with
the log up to and including it.

**A computed policy allows just what you asked for.** `policy` prints one set for each combination
of updates, in order and with its name, unless an input is bad or the output fails. Each set accepts
the trusted boot under that combination, whatever the registers in `--any` hold, and no boot with
another value in any other register. Each also checks a register that the log extends. Appending all
of that to a valid policy leaves it valid, and adds just those boots to the ones that it accepted.

**A run ends as it should.** Once its command line is accepted, it exits with the code in the table
above, and prints its report or its error. It blames the output only for a fault that it found
there, and no input makes it panic.

The compiler also enforces that only the release layer can look inside the loaded secret, and that
nothing that holds it can print to standard error. The parsing, replay and policy layers can't do
any input or output. The program checks on every run that `--name` is one word, and that `--any`
lists only registers, and not all of them.

**These things are only tested:**
- Which line of a bad policy is blamed, and which problem is given for a bad line of any file.
- Which characters beyond ASCII a set's name may have, and the exact layout of a computed set.
- The error for an `--any` list that's malformed or has all sixteen registers.
- That no computed set accepts an empty log, which rests on SHA-256.

The tests also compare whole runs with a simple model, and with each other under different secrets.
They run the built program on real pipes, with each kind of standard error, in a root folder with no
/dev (if they run as root), and on inputs that are swapped for the secret as it runs. They check it
against Python's hashlib on a million events, try a policy of 10,000 sets, and time twelve updates
on long logs of many shapes.

## Limits
**What the proofs assume.** They trust Stet's standard library and the system to parse the command
line, read and write, print a message, and say whether two files are one and whether the output is a
pipe. SHA-256 comes from that library too, which says that no cryptographer has reviewed it. They
don't cover a run that never ends or runs out of memory, or what a run's timing gives away.

**A file may not say what you meant.**
- No file has an end mark, so a cut after a whole line can go unnoticed. A log is then judged as a
  shorter boot, and an updates file can allow half an update.
- Joining two updates files loses a line if the first ends in a comment with no line break, which
  can also allow half an update. Only a line feed ends a line, so a comment goes on past a lone
  carriage return too.
- An update changes every stage that has its old digest, even one that you didn't have in mind.
- If one pipe is named for two options, it's empty for the second, with no warning.
- A `policy` run that fails while it writes may leave a part of a set, so write to a copy.

**A report may blame the wrong event.** It shows only the first departure. That may be a harmless
change of order between registers, or an event in an unchecked register, and not the real fault
after it.

**The secret can still be exposed, or mistaken.**
- The program can't know who reads its pipe. If standard output is a container's log, and standard
  error is a different pipe, the secret goes into that log.
- If /dev/stderr is missing or can't be looked up, a pipe that's shared with the reports isn't
  noticed, and gets the secret.
- Stet's runtime denies a named pipe whose full path is over 4,096 bytes. As standard error, such a
  pipe can be shared unnoticed in the same way.
- Stet's runtime also denies a link that's named through /proc/self/root or /proc/self/cwd, and
  prints that name in a line of its own. This is the one case in which a message quotes what you
  gave as `--secret`.
- Only the file that `--secret` names is known to be the secret. A copy of it is read like any other
  input, and `policy` reads whichever file it's given.
- `release -h` writes its help to standard output and exits with 0, so a script can take it for the
  secret.

**Size and speed.**
- No file has a largest size. An endless one, even the reference or the updates, ends the run with
  no report when memory runs out (exit code 102).
- A million events take under a second and 300 MB.
- `policy` computes all 4,096 sets for a million events in about a second, unless a long register is
  both checked and updated. From its first event that an update replaces, that register is replayed
  for each combination, and 70,000 such events take about a minute.
- A refusal compares a million events under all of the combinations in about a second, however often
  the log repeats a digest. Each 10,000 different digests that the updates replace can add a second
  or two to that.
