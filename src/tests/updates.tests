// `policy --updates`, and which updates files are accepted.
import server/scenarios { remove_file, run_command, write_file }
import ./harness {
  added_lines, bad_input, expect_unlock, policy_with_updates, printed, release_with_updates,
  released, with_updates,
}
import ./machine { boot_log, change, event, fw2, good_log, january, january_sets, old_log, set_for }

test "a set is printed for each combination of updates, in order" with scenarios {
  with_updates(january, () => {
    expect run_command(policy_with_updates) == printed(january_sets)

    write_file("updates.txt", "# Nothing yet\n")
    expect run_command(policy_with_updates) == printed(january_sets[..1])
  })
}

// The loader is measured into two registers.
fn chain(loader: Str, shim: Str) -> Text {
  event("loader", 4, loader) + event("shim", 4, shim) + event("loader", 7, loader)
}

test "an old digest is replaced in every register, and only where the log has it" with scenarios {
  with_updates(change("a", "one", "two") + change("b", "two", "three"), () => {
    write_file("good.log", chain("one", "two"))
    expect run_command("{policy_with_updates} --name v1") == printed([
      set_for("v1", chain("one", "two")),
      set_for("v1+a", chain("two", "two")),
      set_for("v1+b", chain("one", "three")),
      set_for("v1+a+b", chain("two", "three")),
    ])
  })
}

test "combinations with the same values each get a set" with scenarios {
  next = boot_log(firmware: "v2")
  with_updates(change("a", "v1", "v2") + change("b", "v1", "v2"), () => {
    expect run_command(policy_with_updates)
      == printed([january_sets[0], set_for("trusted+a", next), set_for("trusted+b", next)])
  })
}

test "appended sets allow each combination, but not half of an update" with scenarios {
  (firmware, initrd) = (each("v1", "v2"), each("initrd6", "initrd7", "initrd8"))
  with_updates(january, () => {
    added = run_command(policy_with_updates).stdout
    write_file("policy", set_for("current", old_log).trim_end() + added)
    expect_unlock(old_log, is_allowed: true)

    for version in 6..=8 {
      log = boot_log(firmware: firmware, kernel: "linux{version}", initrd: initrd)
      expect_unlock(log, is_allowed: initrd == "initrd{version}")
    }
  })
}

test "no policy comes from bad updates, and the log's errors come first" with scenarios {
  with_updates("{fw2}\n{change("fw3", "v2", "v3")}broken\n", () => {
    expect run_command(policy_with_updates)
      == bad_input("updates.txt: line 3: no event of the trusted log has the old digest")

    remove_file("updates.txt")
    expect run_command(policy_with_updates) == bad_input("updates.txt: no such file or folder")

    write_file("good.log", "")
    expect run_command(policy_with_updates)
      == bad_input("good.log: no events, so its policy would accept an unmeasured boot")

    write_file("good.log", "rom")
    expect run_command(policy_with_updates)
      == bad_input("good.log: line 1: expected a stage, a register and a digest")
  })
}

// The two lines of an update to the kernel, under any name.
fn new_kernel(name: Str) -> Text { change(name, "linux6", "linux7") }

fn new_initrd(name: Str) -> Text { change(name, "initrd6", "initrd7") }

test "no policy comes from thirteen updates" with scenarios {
  twelve = List.filled_by(12, at => new_kernel("k{at + 1}")).join("")
  with_updates("# Thirteen kernels\n{twelve}{new_initrd("k1")}{new_kernel("k13")}", () => {
    expect run_command(policy_with_updates)
      == bad_input("updates.txt: line 15: there can't be more than twelve updates")
  })
}

test "an unseen character can't split an update, or bring back a commented one" with scenarios {
  (updates, line_number) = each(
    (new_kernel("\u{feff}linux7") + new_initrd("linux7"), 1),
    (new_kernel("\u{feff}#linux7"), 1),
    ("# für März\n" + new_kernel("linux7") + new_initrd("linux\u{200b}7"), 3),
    (new_kernel("linux7") + new_initrd("lin\u{ad}ux7"), 2),
    (new_kernel("linux7") + new_initrd("linu\u{445}7"), 2),
  )
  message = "updates.txt: line {line_number}: "
    + "an update's name can only have the ASCII characters ! to ~"
  with_updates(updates, () => {
    write_file("policy", set_for("märz", good_log))
    expect run_command(policy_with_updates) == bad_input(message)
    expect run_command(release_with_updates) == released()
    expect added_lines(boot_log(kernel: "linux7")) == ["the updates can't be used: {message}"]
  })
}

test "comments, stages and the names of sets needn't be ASCII" with scenarios {
  name = "!linux-7.1_rc~"
  comments = "# für März\n  " + new_kernel("#\u{200b}linux8")
  with_updates(comments + new_kernel(name) + new_initrd(name), () => {
    write_file("good.log", good_log.replace("kernel", "\u{feff}ядро"))
    expect run_command("{policy_with_updates} --name märz") == printed([
      set_for("märz", good_log),
      set_for("märz+{name}", boot_log(kernel: "linux7", initrd: "initrd7")),
    ])
  })
}
