# bootgate

Releases an appliance's disk secret only if it booted the expected components. It replays the boot's
event log into sixteen registers. They start as zeros, and each event replaces one with the SHA-256
of its old value followed by the event's digest. If the registers match a set in the policy, the
secret is written to a pipe. Otherwise it reports the registers that differ, and the first event at
which the log departs from a known-good one.

It trusts its files: the boot chain has to protect the log, the policy and the stored secret.

## Running it
Build it with `stet release -o out/bootgate`, and put that folder on your PATH. Then:

```sh
measure() { echo "$1 $2 $(printf %s "$3" | sha256sum | cut -d' ' -f1)"; }
{ measure firmware 0 v1; measure kernel 4 linux; } > good.log
{ measure firmware 0 v2; measure kernel 4 linux; } > next.log
printf 'open sesame' > disk.key

# `cat` stands in for the unlocker.
unlock() {
  bootgate release --log "$1" --policy boot.policy --reference good.log --secret disk.key | cat
}

bootgate policy good.log --name current > boot.policy
unlock good.log  # prints the secret
unlock next.log  # reports register 0 and event 1

# Allow the firmware update ahead of time.
bootgate policy next.log --name next >> boot.policy
unlock next.log  # prints the secret
```

The secret goes to standard output, byte for byte, and only if /dev/stdout shows that to be a pipe.
For a named pipe, use `> FIFO`. Reports and errors go to standard error.

| Exit code | Meaning |
|-|-|
| 0 | The secret or the policy was written |
| 1 | The boot matches no policy set |
| 2 | An argument or a file is wrong. A bad line is given by its number |
| 3 | The output couldn't be written, or the secret's isn't a pipe |

## Files
A **log** has a line `STAGE REGISTER DIGEST` for each event: one word, a number from 0 to 15, and 64
hex digits. Blank lines are skipped, and there are no comments.

A **policy** has one or more sets. Each is a line `set NAME`, and then sixteen lines
`REGISTER VALUE`, for registers 0 to 15 in order. A value is 64 hex digits, or `any` to leave that
register unchecked. Blank lines and lines that begin with `#` are skipped.

## How far it's checked
**Proved**
- The secret is loaded and written only after the log that was read replays to every value of one
  set in the policy that was read. A boot is reported as not matching only if it matches no set.
- Registers start as zeros, and each event extends only the register that it names.
- A log parses exactly when all its lines are blank or valid events, and each event's register
  and digest are kept, in order. Otherwise the first bad line is the one that's rejected.
- An accepted policy's values are the ones that its lines give, and every set checks a register.
  Skipping comments, and accepting every valid policy, are only tested.
- The set that's computed from a trusted boot's registers matches those values and no others.
- The registers found to differ are exactly those that do, and the divergence found is the earliest.

**Enforced by the compiler:** only the release layer can look inside the loaded secret. The parsing,
replay and policy layers can't do any input or output.

**Only tested:** passing each file to its parser, the text of reports and computed policies, that the
secret arrives unchanged and only at a pipe, and that it stays out of messages when its file is
named in the wrong place. Whole runs are compared with a simple model, and the registers with
Python's hashlib on a million events, which take under a second and 300 MB.

SHA-256 comes from Stet's standard library, which says that no cryptographer has reviewed it.
