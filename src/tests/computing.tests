// `policy` without updates or a list.
import server/scenarios { run_command, start_command, write_file }
import ./harness { bad_input, plain_release, printed, released, with_machine }
import ./machine { boot_log, event, good_log, set_for }

test "a policy is computed from a trusted log" with scenarios {
  with_machine(() => {
    expect run_command("policy good.log") == printed([set_for("trusted", good_log)])
    expect run_command("policy good.log --name v2") == printed([set_for("v2", good_log)])
  })
}

test "an update's set follows one empty line" with scenarios {
  next = boot_log(firmware: "v2")
  with_machine(() => {
    write_file("next.log", next)
    expect run_command("policy next.log --name next") == printed([set_for("next", next)])
  })
}

test "a set can be appended to a policy that doesn't end with a line break" with scenarios {
  ending = each("", "\n# reviewed", " ", "\r")
  with_machine(() => {
    write_file("next.log", boot_log(firmware: "v2"))
    added = run_command("policy next.log --name next").stdout
    write_file("policy", "{set_for("current", good_log).trim_end()}{ending}{added}")
    expect run_command(plain_release) == released()
    expect run_command(plain_release.replace("boot.log", "next.log")) == released()
  })
}

test "no policy comes from a log that's missing, empty or invalid" with scenarios {
  with_machine(() => {
    expect run_command("policy x.log") == bad_input("x.log: no such file or folder")

    write_file("x.log", "\n")
    expect run_command("policy x.log")
      == bad_input("x.log: no events, so its policy would accept an unmeasured boot")

    write_file("x.log", good_log + event("shell", 16, "sh"))
    expect run_command("policy x.log")
      == bad_input("x.log: line 7: the register isn't a number from 0 to 15")
  })
}

test "a policy that can't be written is an error" with scenarios {
  with_machine(() => {
    process = start_command("policy good.log")
    process.close_output()
    expect process.wait_for_exit(1m) == 3
  })
}
