// Which boots get the secret, and which faults in the files stop a release.
import io
import server/scenarios { main_host, remove_file, run_command, start_command, write_file }
import ./harness {
  Outcome, bad_input, expect_unlock, key_sizes, outcome_of, plain_release, refused, released,
  with_machine,
}
import ./machine { boot_log, differs, digest, event, good_log, set_for }

test "the expected boot gets the secret, and nothing else is printed" with scenarios {
  with_machine(() => { expect run_command(plain_release) == released() })
}

fn expect_released(key: [u8]) {
  write_file("key", key)
  expect outcome_of(start_command(plain_release))
    == Outcome { exit_code: 0, stdout: key, stderr: "" }
}

test "a key of a usual size arrives unchanged" with scenarios {
  byte: u8 = each(0, '\n', ' ', 'k', 0xff)
  with_machine(() => for size in key_sizes { expect_released(List.filled(size, byte)) })
}

test "any secret arrives unchanged" (first: u8, rest: List<u8>) with scenarios {
  with_machine(() => expect_released([first] + rest))
}

test "only the registers decide, and not a log's layout, stages or order" with scenarios {
  initrd = event("initrd", 9, "initrd6")
  moved = "\r\n  ramdisk\t09  {digest("initrd6").upper_ascii()}\r\n"
  rest = good_log.replace(initrd, "\r\n").replace("firmware", "#rom").trim_end()
  with_machine(() => expect_unlock(moved + rest, is_allowed: true))
}

test "a boot that stops short is refused, until the policy allows it" with scenarios {
  short = good_log.trim_suffix(event("settings", 15, "quiet"))
  with_machine(() => {
    write_file("boot.log", short)
    expect run_command(plain_release) == refused(
      ["set current:"] + differs(15, good_log, short) + [
        "the log first departs from the reference at event 6:",
        "  log        has no more events",
        "  reference  line 6: settings 15 {digest("quiet")}",
      ]
    )

    added = run_command("policy boot.log --name next").stdout
    write_file("policy", set_for("current", good_log) + added)
    expect_unlock(short, is_allowed: true)
    expect_unlock(good_log, is_allowed: true)
  })
}

test "sets on lines of their own allow both boots, and no other" with scenarios {
  between = each("", "\n", "# reviewed\n")
  next = boot_log(firmware: "v2")
  with_machine(() => {
    write_file("policy", set_for("current", good_log) + between + set_for("next", next))
    expect_unlock(good_log, is_allowed: true)
    expect_unlock(next, is_allowed: true)

    write_file("boot.log", boot_log(firmware: "v2", kernel: "rootkit"))
    outcome = run_command(plain_release)
    expect outcome.exit_code == 1 and outcome.stdout == "" and outcome.stderr.contains("set next:")
  })
}

test "a policy whose lines have run together is rejected" with scenarios {
  with_machine(() => {
    next = set_for("next", boot_log(firmware: "v2"))
    write_file("policy", set_for("current", good_log).trim_end() + next)
    expect run_command(plain_release)
      == bad_input("policy: line 17: expected a register, and a digest or `any`")
  })
}

// What an error calls one of the release's files.
fn label_of(file: Str) -> Str {
  if file == "key" { "--secret" } else { file }
}

test "an invalid input releases nothing, even after a part that matches" with scenarios {
  (file, contents, message) = each(
    (
      "boot.log",
      good_log + event("shell", 16, "sh"),
      "line 7: the register isn't a number from 0 to 15",
    ),
    (
      "policy",
      set_for("current", good_log) + "set next\n",
      "line 18: this set doesn't list all sixteen registers",
    ),
    ("policy", "# Nothing yet\n", "no policy sets"),
    ("key", "", "the secret is empty"),
  )
  with_machine(() => {
    write_file(file, contents)
    expect run_command(plain_release) == bad_input("{label_of(file)}: {message}")
  })
}

test "a missing input releases nothing" with scenarios {
  file = each("boot.log", "policy", "key")
  with_machine(() => {
    remove_file(file)
    expect run_command(plain_release) == bad_input("{label_of(file)}: no such file or folder")
  })
}

test "an input that opens but can't be read releases nothing" with scenarios {
  file = each("boot.log", "policy", "key")
  with_machine(() => {
    remove_file(file)
    main_host().run_function(() => io.make_folders("./{file}"))
    expect run_command(plain_release) == bad_input("{label_of(file)}: it's a folder")
  })
}
