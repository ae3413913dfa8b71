// The lines that `--updates` adds to a refusal.
import server/scenarios { CommandResult, remove_file, run_command, write_file }
import ./harness { added_lines, plain_release, release_with_updates, with_machine, with_updates }
import ./machine {
  boot_log, change, digest, event, fw2, good_log, january, january_sets, linux7, old_log, set_for,
}

// The policy allows fw2 and linux7, whatever the updates file has.
fn with_updates_allowed(updates: Str, scene: fn()) {
  with_updates(updates, () => {
    write_file("policy", january_sets[..4].join(""))
    scene()
  })
}

const allowed: Text = fw2 + linux7
const tampered_log: Text = boot_log(firmware: "v2", kernel: "rootkit", initrd: "initrd7")

test "a tampered kernel is blamed, and not the firmware that was allowed" with scenarios {
  with_updates_allowed(allowed, () => {
    expect added_lines(tampered_log) == [
      "with fw2, the log first departs from the reference at event 4:",
      "  log        line 4: kernel 4 {digest("rootkit")}",
      "  reference  line 4: kernel 4 {digest("linux6")}",
    ]
  })
}

test "half of an update is blamed where its other half should be" with scenarios {
  with_updates_allowed(allowed, () => {
    expect added_lines(boot_log(firmware: "v2", kernel: "linux7")) == [
      "with fw2+linux7, the log first departs from the reference at event 5:",
      "  log        line 5: initrd 9 {digest("initrd6")}",
      "  reference  line 5: initrd 9 {digest("initrd7")}",
    ]
  })
}

test "a digest that's updated only once is blamed where it's repeated" with scenarios {
  (mod1, mod2) = (event("module", 10, "mod1"), event("module", 10, "mod2"))
  with_updates_allowed(linux7 + change("mod2", "mod1", "mod2"), () => {
    write_file("good.log", mod1 + good_log + mod1)
    expect added_lines(mod2 + boot_log(kernel: "linux7", initrd: "initrd7") + mod1) == [
      "with linux7+mod2, the log first departs from the reference at event 8:",
      "  log        line 8: module 10 {digest("mod1")}",
      "  reference  line 8: module 10 {digest("mod2")}",
    ]
  })
}

test "an updated boot that stops short or runs on departs where the shorter log ends"
    with scenarios {
  with_updates_allowed(allowed, () => {
    expect added_lines(event("firmware", 0, "v2")) == [
      "with fw2, the log first departs from the reference at event 2:",
      "  log        has no more events",
      "  reference  line 2: counter 1 {digest("41")}",
    ]
    expect added_lines(boot_log(kernel: "linux7", initrd: "initrd7") + event("shell", 9, "sh")) == [
      "with linux7, the log first departs from the reference at event 7:",
      "  log        line 7: shell 9 {digest("sh")}",
      "  reference  has no more events",
    ]
  })
}

test "an update that the policy doesn't have is named, and gets no secret" with scenarios {
  with_updates_allowed(january, () => {
    expect added_lines(boot_log(kernel: "linux8", initrd: "initrd8"))
      == ["the log is the reference with linux8, which the policy doesn't accept"]
  })
}

test "no update is named unless it explains more of the log" with scenarios {
  with_updates_allowed(each(allowed, ""), () => {
    expect added_lines(boot_log(firmware: "rootkit", kernel: "linux7", initrd: "initrd7"))
      == ["no update explains more of the log"]

    write_file("policy", set_for("current", old_log))
    expect added_lines(good_log) == ["no update explains more of the log"]
  })
}

test "broken updates don't stop a good boot, and add one line to a refusal" with scenarios {
  (contents, message) = each(
    (some("not an update\n"), "line 1: the digest isn't 64 hex digits"),
    (some(change("fw3", "v2", "v3")), "line 1: no event of the trusted log has the old digest"),
    (none, "no such file or folder"),
  )
  with_updates_allowed(contents else "", () => {
    if contents is none { remove_file("updates.txt") }
    write_file("boot.log", boot_log(firmware: "v2", kernel: "linux7", initrd: "initrd7"))
    write_file("key", "open sesame")
    expect run_command(release_with_updates) == CommandResult { stdout: "open sesame" }
    expect added_lines(tampered_log) == ["the updates can't be used: updates.txt: {message}"]
  })
}

test "the updates add nothing if the reference can't be compared" with scenarios {
  with_updates_allowed(each(allowed, "broken"), () => {
    write_file("good.log", event("rom", 16, "v1"))
    expect added_lines(tampered_log).is_empty()
  })
}

test "the updates' name can't add a line to a report, or color it" with scenarios {
  with_machine(() => {
    write_file("boot.log", "")
    write_file("a\nb\u{1b}[8m", change("a", "v1", "v1"))
    expect run_command("{plain_release} --updates 'a\nb\u{1b}[8m'").stderr.lines().last()
      == "the updates can't be used: "
        + "a\u{fffd}b\u{fffd}[8m: line 1: the new digest is the same as the old one"
  })
}
