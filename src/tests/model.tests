// Compares whole runs on generated logs with a slow, plain model, which calls none of the program's
// code. The logs have few registers and digests, so they often agree, updates are often rivals, and
// one's new digest is often another's old one.
import replay { Register }
import server/scenarios { CommandResult, run_command, write_file }
import ./any_list { any_option, expect_bad_list, nothing_checked }
import ./harness {
  added_lines, bad_input, expect_unlock, plain_release, policy_with_updates, printed, refused,
  released, with_machine, with_updates,
}
import ./machine { differs, good_log, set_for, values_after }

table Slot | index: Int {
  first    | 0
  last     | 15
}

type Build = Int where 0 <= it <= 4

// An event, whose digest repeats its build's digit.
data Step { slot: Slot, build: Build }

// Logs that are drawn apart only agree often if they have still fewer digests.
type CommonStep = Step where 1 <= it.build <= 2

fn build_digest(build: Build) -> Text { "{build}".repeat(64) }

// A boot's stages and a trusted log's have different names, which mustn't matter.
fn Step.line(self, stage: Str) -> Text { "{stage} {@slot.index} {build_digest(@build)}" }

fn booted(steps: [Step]) -> Text { steps.map(step => step.line("booted")).join("\n") }

fn known(steps: [Step]) -> Text { steps.map(step => step.line("known")).join("\n") }

fn model_event(steps: [Step], at: Int, stage: Str) -> Text {
  step = steps.get(at) else return "has no more events"
  "line {at + 1}: {step.line(stage)}"
}

// Not departing is latest of all.
fn model_departure(boot: [Step], expected: [Step]) -> Int {
  if boot == expected { Int.max_value() } else { boot.common_prefix(expected).size }
}

fn model_blame(boot: [Step], expected: [Step], prefix: Str) -> List<Text> {
  at = model_departure(boot, expected)
  [
    "{prefix}the log first departs from the reference at event {at + 1}:",
    "  log        {model_event(boot, at, "booted")}",
    "  reference  {model_event(expected, at, "known")}",
  ]
}

// The policy has a set for each boot that's trusted, which may leave one register unchecked.
data Boot { steps: List<CommonStep>, is_trusted: Bool, unchecked: Slot? }

fn model_set(boot: Boot) -> Text {
  set_for("s", known(boot.steps), if boot.unchecked is some(slot) { [slot.index] } else { [] })
}

fn model_release(boot: Boot, trusted: [Boot], reference: Boot) -> CommandResult {
  log = booted(boot.steps)
  var lines = List<Text>()
  for set in trusted {
    (expected, actual) = (values_after(known(set.steps)), values_after(log))
    differing =
      Slot.all.filter(slot => set.unchecked != slot and expected[slot.index] != actual[slot.index])
    if differing.is_empty() { return released() }

    lines.push("set s:")
    for slot in differing { lines.append(differs(slot.index, known(set.steps), log)) }
  }

  if boot.steps == reference.steps {
    lines.push("the log has the same events as the reference, which the policy doesn't accept")
  } else {
    lines.append(model_blame(boot.steps, reference.steps, ""))
  }

  refused(lines)
}

test "a release agrees with a simple model" (boot: Boot, reference: Boot, others: List<Boot>)
    with scenarios {
  trusted = [reference] + (others + [boot]).filter(other => other.is_trusted)
  with_machine(() => {
    write_file("boot.log", booted(boot.steps))
    write_file("good.log", known(reference.steps))
    write_file("policy", trusted.map(set => model_set(set)).join(""))
    expect run_command(plain_release) == model_release(boot, trusted, reference)
  })
}

test "a computed policy accepts the boots with the trusted registers, and no others" (
  first: CommonStep,
  rest: List<CommonStep>,
  other: List<CommonStep>,
) with scenarios {
  trusted_log = known([first] + rest)
  with_machine(() => {
    write_file("good.log", trusted_log)
    write_file("policy", run_command("policy good.log").stdout)
    for log in [booted([first] + rest), booted([first] + other)] {
      expect_unlock(log, is_allowed: values_after(log) == values_after(trusted_log))
    }
  })
}

// A line of an updates file. The lines with one letter are one update.
data Change { letter: Letter, from: Build, to: Build }

type Letter = a | b | c | d

fn changes_text(changes: [Change]) -> Text {
  changes
    .map(change => "{change.letter.name} {build_digest(change.from)} {build_digest(change.to)}")
    .join("\n")
}

fn may_follow(earlier: [Change], change: Change, trusted_log: [Step]) -> Bool {
  trusted_log.any(step => step.build == change.from)
    and change.to != change.from
    and not earlier.any(other => other.letter == change.letter and other.from == change.from)
}

fn good_changes(changes: [Change], trusted_log: [Step]) -> List<Change> {
  var good = List<Change>()
  for change in changes {
    if may_follow(good, change, trusted_log) { good.push(change) }
  }

  good
}

fn model_combinations(changes: [Change]) -> List<List<Letter>> {
  var letters = List<Letter>(), choices: List<List<Letter>> = [[]]
  for change in changes { letters.push_unique(change.letter) }
  for letter in letters { choices.append(choices.map(choice => choice + [letter])) }

  choices.filter(choice => {
    applied = changes.filter(change => choice.has(change.letter))
    applied.all(change => applied.count(other => other.from == change.from) == 1)
  })
}

fn model_apply(trusted_log: [Step], changes: [Change], choice: [Letter]) -> List<Step> {
  trusted_log.map(step => {
    found = changes.first_where(change => choice.has(change.letter) and change.from == step.build)
    Step { ..step, build: found?.to else step.build }
  })
}

fn model_sets(trusted_log: [Step], changes: [Change], listed: [Int] = []) -> List<Text> {
  model_combinations(changes).map(choice => {
    name = "trusted" + choice.map(letter => "+{letter.name}").join("")
    set_for(name, known(model_apply(trusted_log, changes, choice)), listed)
  })
}

// This tries each combination in turn.
fn model_added_lines(boot: [Step], reference: [Step], changes: [Change]) -> List<Text> {
  var best = List<Letter>(), expected = copy reference
  for choice in model_combinations(changes) {
    steps = model_apply(reference, changes, choice)
    if model_departure(boot, steps) > model_departure(boot, expected) {
      best = choice
      expected = steps
    }
  }

  names = best.map(letter => "{letter.name}").join("+")
  if best.is_empty() { return ["no update explains more of the log"] }
  if boot == expected {
    return ["the log is the reference with {names}, which the policy doesn't accept"]
  }

  model_blame(boot, expected, "with {names}, ")
}

fn with_changes(trusted_log: [Step], changes: [Change], scene: fn()) {
  with_updates(changes_text(changes), () => {
    write_file("good.log", known(trusted_log))
    scene()
  })
}

// The boot has any of the changes, even half of an update or two rivals, and may end another way.
test "a refusal's added lines agree with a simple model" (
  reference: [Step; 6],
  changes: [(Change, Bool); 8],
  kept: u8,
  ending: List<Step>,
) with scenarios {
  good = good_changes(changes.map(((change, _)) => change), reference)
  installed = good.filter(change => changes.has((change, true)))
  updated = model_apply(reference, installed, Letter.all)
  with_changes(reference, good, () => {
    for boot in [updated, updated.first_items(kept % 7) + ending] {
      expect added_lines(booted(boot)) == model_added_lines(boot, reference, good)
    }
  })
}

test "the sets for updates agree with a simple model" (
  first: Step,
  rest: List<Step>,
  changes: List<Change>,
) with scenarios {
  trusted_log = [first] + rest
  good = good_changes(changes, trusted_log)
  with_changes(trusted_log, good, () => {
    expect run_command(policy_with_updates) == printed(model_sets(trusted_log, good))

    if good != changes {
      write_file("updates.txt", changes_text(changes))
      outcome = run_command(policy_with_updates)
      line_number = changes.common_prefix(good).size + 1
      expect outcome.exit_code == 2 and outcome.stdout == ""
      expect outcome.stderr.starts_with("bootgate: updates.txt: line {line_number}: ")
    }
  })
}

test "the sets for a list agree with a simple model" (
  trusted_log: [Step; 4],
  changes: List<Change>,
  first: Register,
  rest: List<Register>,
) with scenarios {
  good = good_changes(changes, trusted_log)
  listed = ([first] + rest).map(register => Int(register))
  with_changes(trusted_log, good, () => {
    outcome = run_command("{policy_with_updates} {any_option(listed)}")
    if Set.of(listed).size == 16 {
      expect_bad_list(outcome)
    } else if trusted_log.all(step => listed.has(step.slot.index)) {
      expect outcome == bad_input(nothing_checked)
    } else {
      expect outcome == printed(model_sets(trusted_log, good, listed))
    }
  })
}

test "no computed policy gives the secret to a boot that measured nothing" (
  trusted_log: List<Step>,
  changes: List<Change>,
  slots: List<Slot>,
  other: Register,
) with scenarios {
  listed = slots.map(slot => slot.index) + [Int(other)]
  with_changes(trusted_log, good_changes(changes, trusted_log), () => {
    added = run_command("{policy_with_updates} {any_option(listed)}").stdout
    write_file("policy", set_for("current", good_log) + added)
    expect_unlock("", is_allowed: false)
  })
}
