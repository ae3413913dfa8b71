// `policy --any`, which leaves registers unchecked.
import server/scenarios { CommandResult, run_command, write_file }
import ./harness {
  bad_input, expect_unlock, plain_release, policy_with_updates, printed, refused, with_machine,
  with_updates,
}
import ./machine { boot_log, change, differs, digest, event, good_log, old_log, set_for }

const every_register = "0,1,2,3,4,5,6,7,8,9,10,11,12,13,14,15"

pub const nothing_checked = "--any can't list every register that the log extends, "
  + "since its sets would accept an unmeasured boot"

pub fn any_option(listed: [Int]) -> Text {
  "--any " + listed.map(register => "{register}").join(",")
}

pub fn expect_bad_list(outcome: CommandResult) {
  expect outcome.exit_code == 2 and outcome.stdout == "" and outcome.stderr.contains("--any")
}

test "each listed register is `any`, whether or not it has an event" with scenarios {
  with_machine(() => {
    expect run_command("policy good.log --any 1") == printed([set_for("trusted", good_log, [1])])
    expect run_command("policy good.log --any 15,1,07,1 --name jan")
      == printed([set_for("jan", good_log, [1, 7, 15])])
  })
}

test "every combination's set has `any`, even if that makes two the same" with scenarios {
  next = boot_log(kernel: "linux7")
  with_updates(change("linux7", "linux6", "linux7") + change("verbose", "quiet", "verbose"), () => {
    expect run_command("{policy_with_updates} --any 1,15") == printed([
      set_for("trusted", good_log, [1, 15]),
      set_for("trusted+linux7", next, [1, 15]),
      set_for("trusted+verbose", good_log, [1, 15]),
      set_for("trusted+linux7+verbose", next, [1, 15]),
    ])
  })
}

test "a checked register is updated amid the events of an unchecked one" with scenarios {
  measured = event("module", 10, "mod1")
  rest = measured + event("cmdline", 4, "quiet") + measured
  (log, next) = (good_log + rest, boot_log(kernel: "linux7") + rest)
  with_updates(change("linux7", "linux6", "linux7") + change("mod2", "mod1", "mod2"), () => {
    write_file("good.log", log)
    expect run_command("{policy_with_updates} --any 10") == printed([
      set_for("trusted", log, [10]),
      set_for("trusted+linux7", next, [10]),
      set_for("trusted+mod2", log, [10]),
      set_for("trusted+linux7+mod2", next, [10]),
    ])
  })
}

test "a boot with another count gets the secret, unless its kernel differs too" with scenarios {
  log = boot_log(count: "42", kernel: "linux7")
  with_machine(() => {
    write_file("policy", run_command("policy good.log --any 1").stdout)
    expect_unlock(boot_log(count: "42"), is_allowed: true)

    write_file("boot.log", log)
    expect run_command(plain_release) == refused(
      ["set trusted:"] + differs(4, good_log, log) + [
        "the log first departs from the reference at event 2:",
        "  log        line 2: counter 1 {digest("42")}",
        "  reference  line 2: counter 1 {digest("41")}",
      ]
    )
  })
}

test "an appended set lets a boot differ in the listed registers, and in no other" with scenarios {
  listed: List<Int> = each([4], [15, 0, 9], [0, 4], List.filled_by(15, at => at + 1))
  with_machine(() => {
    added = run_command("policy good.log {any_option(listed)}").stdout
    write_file("policy", set_for("current", old_log).trim_end() + added)
    expect_unlock(old_log, is_allowed: true)

    all_listed = listed.map(register => event("counter", register, "1")).join("")
    for register in 0..16 {
      log = good_log + all_listed + event("shell", register, "sh")
      expect_unlock(log, is_allowed: listed.has(register))
    }
  })
}

test "a listed register's events and updates are still checked" with scenarios {
  with_updates(change("next", "41", "41"), () => {
    write_file("bad.log", good_log.replace(digest("41"), "41"))
    expect run_command("policy bad.log --any 1")
      == bad_input("bad.log: line 2: the digest isn't 64 hex digits")
    expect run_command("{policy_with_updates} --any 1")
      == bad_input("updates.txt: line 1: the new digest is the same as the old one")
  })
}

test "only the last list counts" with scenarios {
  earlier = each("4", "16", every_register)
  with_machine(() => {
    expect run_command("policy good.log --any {earlier} --any 0")
      == printed([set_for("trusted", good_log, [0])])
  })
}

test "only `policy` takes a list, and its help says so" with scenarios {
  with_machine(() => {
    expect_bad_list(run_command("{plain_release} --any 1"))
    expect run_command("policy --help").stdout.contains("--any LIST")
  })
}

test "a bad list is a wrong argument, and is reported before a bad file" with scenarios {
  list = each("1,16", "1,", "''", "'1, 2'", "-1", "", "1 --any 16")
  with_machine(() => {
    for log in ["good.log", "missing.log"] {
      expect_bad_list(run_command("policy {log} --any {list}"))
    }
  })
}

test "listing every register prints nothing, so it can't spoil a policy" with scenarios {
  with_machine(() => {
    outcome = run_command("policy good.log --any {every_register}")
    expect_bad_list(outcome)
    expect outcome.stderr.contains("can't list all sixteen registers")
  })
}

test "a list has to leave out a register that the log extends" with scenarios {
  with_machine(() => {
    expect run_command("policy good.log --any 0,1,4,9,15") == bad_input(nothing_checked)
    expect run_command("policy good.log --any 0,1,2,9,15")
      == printed([set_for("trusted", good_log, [0, 1, 2, 9, 15])])
  })
}

test "a list that checks nothing is reported after the log's errors, and before the updates'"
    with scenarios {
  command = "{policy_with_updates} --any 9,2,15,1,0,4"
  with_updates("not an update\n", () => {
    expect run_command(command) == bad_input(nothing_checked)

    write_file("good.log", "")
    expect run_command(command)
      == bad_input("good.log: no events, so its policy would accept an unmeasured boot")

    write_file("good.log", "{good_log}rom")
    expect run_command(command)
      == bad_input("good.log: line 7: expected a stage, a register and a digest")
  })
}
