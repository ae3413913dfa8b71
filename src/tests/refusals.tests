// What a refusal reports, without `--updates`.
import server/scenarios { run_command, write_file }
import ./harness { plain_release, refused, released, with_machine }
import ./machine { boot_log, differs, digest, event, good_log, set_for }

test "a refusal lists every set's differing registers, and then the first departure"
    with scenarios {
  log = boot_log(firmware: "v2")
  next = boot_log(firmware: "v2", kernel: "linux7", initrd: "initrd7")
  with_machine(() => {
    write_file("policy", set_for("current", good_log) + set_for("next", next))
    write_file("boot.log", log)
    current_lines = ["set current:"] + differs(0, good_log, log)
    next_lines = ["set next:"] + differs(4, next, log) + differs(9, next, log)
    expect run_command(plain_release) == refused(
      current_lines + next_lines + [
        "the log first departs from the reference at event 1:",
        "  log        line 1: firmware 0 {digest("v2")}",
        "  reference  line 1: firmware 0 {digest("v1")}",
      ]
    )
  })
}

test "a blank line counts toward a line's number, but not an event's" with scenarios {
  with_machine(() => {
    write_file("good.log", "\n{good_log}")
    write_file("boot.log", event("firmware", 0, "v1"))
    expect run_command(plain_release).stderr.lines().last_items(3) == [
      "the log first departs from the reference at event 2:",
      "  log        has no more events",
      "  reference  line 3: counter 1 {digest("41")}",
    ]
  })
}

test "a reference that the policy doesn't accept gets no secret for its boot" with scenarios {
  log = boot_log(kernel: "linux7")
  with_machine(() => {
    write_file("boot.log", log)
    write_file("good.log", "\n" + log.replace("kernel", "linux"))
    expect run_command(plain_release) == refused(
      ["set current:"]
        + differs(4, good_log, log)
        + ["the log has the same events as the reference, which the policy doesn't accept"]
    )
  })
}

test "a broken reference doesn't stop a good boot, or hide a bad one's registers" with scenarios {
  log = good_log + event("shell", 7, "sh")
  with_machine(() => {
    write_file("good.log", event("rom", 16, "v1"))
    expect run_command(plain_release) == released()

    write_file("boot.log", log)
    expect run_command(plain_release) == refused(
      ["set current:"] + differs(7, good_log, log) + [
        "the reference can't be compared: good.log: line 1: the register isn't a number from 0 to 15",
      ]
    )
  })
}

test "the reference's name can't add a line to a report, or color it" with scenarios {
  with_machine(() => {
    write_file("boot.log", "")
    write_file("a\nb\u{1b}[8m", "oops")
    outcome = run_command(plain_release.replace("good.log", "'a\nb\u{1b}[8m'"))
    expect outcome.stderr.lines().last()
      == "the reference can't be compared: "
        + "a\u{fffd}b\u{fffd}[8m: line 1: expected a stage, a register and a digest"
  })
}
