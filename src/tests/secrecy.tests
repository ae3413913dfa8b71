// The secret is never in a report or an error.
import file_details
import server/scenarios {
  CommandResult, main_host, remove_file, run_command, start_command, write_file,
}
import ./harness {
  added_lines, bad_input, disk_secret, key_sizes, outcome_of, plain_release, refused, with_machine,
}
import ./machine { boot_log, change, differs, event, good_log, set_for }
import ./streams { set_stream, share_the_pipe }

// The ways that a release can end, though its secret is fine.
type Ending =
  | released
  | refused
  | no_reference
  | bad_log
  | bad_policy
  | no_output
  | not_a_pipe
  | shared_pipe
  | unlocker_gone

// The exit code and standard error of a release that ends this way.
fn messages_of(ending: Ending, key: [u8]) -> (Int?, Text) {
  write_file("key", key)
  process = start_command(plain_release)
  if ending is :unlocker_gone { process.close_output() }
  outcome = outcome_of(process)
  expect outcome.stdout == if ending is :released { key } else { [] }
  (outcome.exit_code, outcome.stderr)
}

fn expect_same_messages(ending: Ending, keys: [List<u8>]) {
  match ending {
    :released | :unlocker_gone => {}
    :refused => write_file("boot.log", boot_log(firmware: "v2"))
    :no_reference => {
      write_file("boot.log", boot_log(firmware: "v2"))
      remove_file("good.log")
    }
    :bad_log => write_file("boot.log", event("rom", 16, "v1"))
    :bad_policy => write_file("policy", "set")
    :no_output => set_stream("/dev/stdout", :missing)
    :not_a_pipe => set_stream("/dev/stdout", :file)
    :shared_pipe => share_the_pipe()
  }

  usual = messages_of(ending, disk_secret)
  for key in keys { expect messages_of(ending, key) == usual }
}

test "messages are the same for a key of each usual size" with scenarios {
  ending = each(Ending.all)
  with_machine(
    () => expect_same_messages(ending, key_sizes.map(size => List.filled(size, u8('k'))))
  )
}

test "messages are the same for any secret" (ending: Ending, first: u8, rest: List<u8>)
    with scenarios {
  with_machine(() => expect_same_messages(ending, [[first] + rest]))
}

test "a secret that's named in the wrong place isn't shown" with scenarios {
  with_machine(() => {
    expect run_command("release --log key --policy policy --reference good.log --secret boot.log")
      == bad_input("key: line 1: expected a stage, a register and a digest")
    expect run_command("release --log boot.log --policy key --reference good.log --secret policy")
      == bad_input("key: line 1: expected `set` and a name of one word")
    expect run_command("policy key")
      == bad_input("key: line 1: expected a stage, a register and a digest")
  })
}

test "a secret that reads as an input isn't shown through a link" with scenarios {
  (file, contents, exit_code) = each(
    ("boot.log", event("hunter2", 0, "v2"), 2),
    ("good.log", event("hunter2", 0, "v2"), 1),
    ("policy", set_for("hunter2", good_log), 2),
  )
  with_machine(() => {
    write_file("key", contents)
    write_file("boot.log", "")
    remove_file(file)
    main_host().run_function(() => file_details.make_symlink("key", "./{file}"))

    outcome = run_command(plain_release)
    expect outcome.exit_code == exit_code and outcome.stdout == ""
    expect outcome.stderr.ends_with("{file}: this is the secret's file\n")
    expect not outcome.stderr.contains("hunter2")
  })
}

test "a secret that reads as updates isn't shown through a link" with scenarios {
  with_machine(() => {
    write_file("key", change("hunter2", "v1", "v2"))
    main_host().run_function(() => file_details.make_symlink("key", "./updates.txt"))
    expect added_lines(boot_log(firmware: "v2", kernel: "rootkit"))
      == ["the updates can't be used: updates.txt: this is the secret's file"]
  })
}

test "a secret that's named as the reference too isn't compared" with scenarios {
  log = boot_log(firmware: "v2")
  with_machine(() => {
    write_file("key", event("hunter2", 0, "v1"))
    write_file("boot.log", log)
    expect run_command(plain_release.replace("good.log", "key")) == refused(
      ["set current:"]
        + differs(0, good_log, log)
        + ["the reference can't be compared: key: this is the secret's file"]
    )
  })
}

fn release_with_secret(value: Str) -> CommandResult {
  run_command(plain_release.replace("--secret key", "'--secret={value}'"))
}

test "a secret that's given in place of its file's name isn't shown" with scenarios {
  with_machine(() => {
    expect release_with_secret("open sesame") == bad_input("--secret: no such file or folder")

    write_file("disk.key", "")
    expect release_with_secret("disk.key") == bad_input("--secret: the secret is empty")
  })
}

test "a secret that's too long for a file's name isn't shown, on any boot" with scenarios {
  kernel = each("linux6", "linux7")
  with_machine(() => {
    write_file("boot.log", boot_log(kernel: kernel))
    expect release_with_secret("k".repeat(300))
      == bad_input("--secret: the path or the operation is invalid")
  })
}
