// `bootgate policy`, which prints the sets that accept a trusted log.
import cli
import io
import policy { SetName, Unchecked }
import replay { Event, Register }
import parsing/register_list { RegisterList }
import policy/update { Updates }
import /src/computed_policy {
  AllowedBoots, accepts_only, adds_only, checks_measured_registers, policy_for,
}
import ./failure { Failure }
import ./inputs {
  has_read_log, has_read_updates, is_log_error, is_updates_error, read_log, read_updates,
}

pub data PolicyOptions {
  name: SetName = "trusted",  // what reports call the set
  updates: cli.File?,         // updates to the log, with a set for each combination of them
  any_list: RegisterList?,    // registers to leave unchecked in every set, such as 7,1,12
}

pub PolicyOptions is cli.Cli { name as "--name NAME", any_list as "--any LIST" }

// Whether just the registers that `--any` lists are unchecked. Without it, none is.
spec fn are_as_listed(unchecked: Unchecked, options: PolicyOptions) -> Bool {
  every register: Register {
    unchecked[register] == (options.any_list is some(list) and register_list.lists(list, register))
  }
}

// Whether the text is a policy for the trusted log under the named file's updates, or else under
// none, which checks every register that isn't listed.
spec fn is_policy_for(text: [u8], trusted_log: [Event], options: PolicyOptions) -> Bool {
  any allowed: AllowedBoots {
    allowed.trusted_log == trusted_log
      and are_as_listed(allowed.unchecked, options)
      and accepts_only(text, options.name, allowed)
      and adds_only(text, allowed)
      and match options.updates {
        none => allowed.updates.size == 0
        some(file) => has_read_updates(file.path(), trusted_log, allowed.updates)
      }
  }
}

spec fn lists_all_measured(options: PolicyOptions, trusted_log: [Event]) -> Bool {
  options.any_list is some(list)
    and every event in trusted_log { register_list.lists(list, event.register) }
}

// Whether the log is valid and has an event, `--any` lists every register that it extends, and the
// message names that option.
spec fn has_bad_list(log_path: Path, options: PolicyOptions, message: Str) -> Bool {
  message.starts_with("--any ") and any read_log(_, _) returned trusted_log {
    has_read_log(log_path, trusted_log)
      and trusted_log.size > 0
      and lists_all_measured(options, trusted_log)
  }
}

// Whether the log and `--any` are fine, and something is really wrong with the updates.
spec fn has_bad_updates(log_path: Path, options: PolicyOptions, message: Str) -> Bool {
  options.updates is some(file) and any read_log(_, _) returned trusted_log {
    has_read_log(log_path, trusted_log)
      and trusted_log.size > 0
      and not lists_all_measured(options, trusted_log)
      and is_updates_error(file.path(), trusted_log, none, message)
  }
}

pub fn print_policy(log_path: Path, options: PolicyOptions)
    uses files.read, Stdout.write_unbuffered {
  // It prints a policy for the log's boot under the named updates, once, and nothing else.
  claim before io.write_stdout(text) {
    any read_log(_, _) returned trusted_log {
      has_read_log(log_path, trusted_log)
        and trusted_log.size > 0
        and is_policy_for(text, trusted_log, options)
        and checks_measured_registers(text, trusted_log)
    }
  }

  claim io.write_stdout.calls.size <= 1
  claim if succeeds { io.write_stdout returned _ }
  claim never uses Stdout except [io.write_stdout]

  // Any valid log that has an event gets a policy, unless `--any`, the updates or the output are at
  // fault.
  claim if fails failure {
    match failure {
      :refused(_) => false
      :bad_input(message) => is_log_error(log_path, none, message)
        or has_read_log(log_path, [])
        or has_bad_list(log_path, options, message)
        or has_bad_updates(log_path, options, message)
      :write_failed(_) => io.write_stdout failed _
    }
  }

  // It reads only the log and then any updates, and each only once.
  claim before inputs.read_file(path, _) {
    match inputs.read_file.calls.size {
      0 => path == log_path
      1 => options.updates is some(file) and path == file.path()
      else => false
    }
  }

  claim never uses files except [inputs.read_file]

  trusted_log = read_log(log_path, secret: none)
  if trusted_log.is_empty() {
    fail Failure.bad_input(
      "{log_path.display()}: no events, so its policy would accept an unmeasured boot"
    )
  }

  unchecked = match options.any_list {
    some(list) => register_list.unchecked(list)
    none => policy.all_checked
  }

  if trusted_log.all(event => unchecked[event.register]) {
    fail Failure.bad_input(
      "--any can't list every register that the log extends, "
        + "since its sets would accept an unmeasured boot"
    )
  }

  updates: Updates = match options.updates {
    some(file) => read_updates(file.path(), trusted_log, secret: none)
    none => []
  }

  allowed = AllowedBoots { trusted_log, updates, unchecked }
  io.write_stdout(policy_for(options.name, allowed)) catch e {
    fail Failure.write_failed("couldn't write the policy: {e.unquoted()}")
  }
}
