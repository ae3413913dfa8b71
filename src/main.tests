// These tests run the real main on a simulated machine.
import codec
import file_details
import io
import replay { Register }
import sha256
import server/scenarios {
  CommandResult, HostProcess, main_host, remove_file, run_command, start_command, write_file,
}

const zeros: Text = "00".repeat(32)
const ones: Text = "11".repeat(32)
const twos: Text = "22".repeat(32)

// A register after `ones`, and after `ones` and then `twos`, according to Python's hashlib.
const after_ones = "8878b15a7d6a3a4f464e8f9f42591dbc0cf4bedea0ec309003d2b2ee53655ef8"
const after_both = "78830000e1197790a7e1884139a65721210d642ad112e6c9899a05cb214027a5"

const good_log: Text = "rom 0 {ones}\nloader 4 {ones}\nkernel 4 {twos}\n"

// A set's text, in which the registers that aren't given are zeros.
fn set_text(name: Str, values: [(Int, Text)]) -> Text {
  var lines = List.filled_by(16, register => "{register} {zeros}\n")
  for (register, value) in values { lines[register] = "{register} {value}\n" }
  "set {name}\n" + lines.join("")
}

fn good_set(name: Str) -> Text { set_text(name, [(0, after_ones), (4, after_both)]) }

const disk_secret = "correct horse battery staple\n"
const plain_release = "release --log boot.log --policy policy --reference good.log --secret key"

// The machine starts with a good boot, and with a pipe for standard output.
fn with_tool(scene: fn()) {
  scenarios.run(main, autostart: false, () => {
    write_file("good.log", good_log)
    write_file("boot.log", good_log)
    write_file("policy", good_set("current"))
    write_file("key", disk_secret)
    main_host().run_function(() => {
      io.make_folders("/dev")
      file_details.make_pipe("/dev/stdout", 0x180)
    })

    scene()
  })
}

fn released() -> CommandResult { CommandResult { stdout: disk_secret } }

fn refused(lines: [Text]) -> CommandResult {
  heading = "bootgate: the boot matches no policy set, so the secret wasn't released"
  CommandResult { exit_code: 1, stderr: "{heading}\n{lines.join("\n")}\n" }
}

fn bad_input(message: Str) -> CommandResult {
  CommandResult { exit_code: 2, stderr: "bootgate: {message}\n" }
}

// A model of SPEC.md. It has few registers and digests, so that generated logs often agree.
table Slot | index: Int {
  first    | 0
  last     | 15
}

data Measurement { slot: Slot, is_twos: Bool }

// The policy has a set for each boot that's trusted, which may leave one register unchecked.
data Boot { measurements: List<Measurement>, is_trusted: Bool, unchecked: Slot? }

fn Measurement.digest(self) -> Text {
  if @is_twos { twos } else { ones }
}

fn Measurement.line(self, stage: Str) -> Text { "{stage} {@slot.index} {@digest()}" }

fn model_log(boot: Boot, stage: Str) -> Text {
  boot.measurements.map(item => item.line(stage)).join("\n")
}

fn model_value(boot: Boot, slot: Slot) -> Text {
  var value = zeros
  for measurement in boot.measurements.filter(measurement => measurement.slot == slot) {
    bytes = codec.from_hex(value + measurement.digest()) else panic("both are hex")
    value = codec.hex(sha256.sha256(bytes))
  }

  value
}

fn model_set(boot: Boot) -> Text {
  set_text(
    "s",
    Slot.all.map(
      slot => (slot.index, if boot.unchecked == slot { "any" } else { model_value(boot, slot) })
    ),
  )
}

fn model_event(boot: Boot, at: Int, stage: Str) -> Text {
  measurement = boot.measurements.get(at) else return "has no more events"
  "line {at + 1}: {measurement.line(stage)}"
}

fn model_outcome(boot: Boot, trusted: [Boot], reference: Boot) -> CommandResult {
  var lines = List<Text>()
  for set in trusted {
    differing = Slot.all.filter(
      slot => set.unchecked != slot and model_value(set, slot) != model_value(boot, slot)
    )
    if differing.is_empty() { return released() }

    lines.push("set s:")
    for slot in differing {
      lines.push("  register {slot.index} differs")
      lines.push("    expected {model_value(set, slot)}")
      lines.push("    actual   {model_value(boot, slot)}")
    }
  }

  if boot.measurements == reference.measurements {
    return refused(
      lines + ["the log has the same events as the reference, which the policy doesn't accept"]
    )
  }

  at = boot.measurements.common_prefix(reference.measurements).size
  refused(
    lines + [
      "the log first departs from the reference at event {at + 1}:",
      "  log        {model_event(boot, at, "booted")}",
      "  reference  {model_event(reference, at, "known")}",
    ]
  )
}

test "a computed policy accepts the boots with the trusted registers, and no others" (
  first: Measurement,
  trusted: Boot,
  other: Boot,
) with scenarios {
  boots = [trusted, other].map(boot => Boot { ..boot, measurements: [first] + boot.measurements })
  with_tool(() => {
    write_file("good.log", model_log(boots[0], "known"))
    write_file("policy", run_command("policy good.log").stdout)
    for boot in boots {
      write_file("boot.log", model_log(boot, "booted"))
      is_same = Slot.all.all(slot => model_value(boot, slot) == model_value(boots[0], slot))
      outcome = run_command(plain_release)
      expect (outcome.exit_code, outcome.stdout) == if is_same { (0, disk_secret) } else { (1, "") }
    }
  })
}

test "a release agrees with a simple model" (boot: Boot, reference: Boot, others: List<Boot>)
    with scenarios {
  trusted = [reference] + (others + [boot]).filter(other => other.is_trusted)
  with_tool(() => {
    write_file("boot.log", model_log(boot, "booted"))
    write_file("good.log", model_log(reference, "known"))
    write_file("policy", trusted.map(set => model_set(set)).join(""))
    expect run_command(plain_release) == model_outcome(boot, trusted, reference)
  })
}

// A machine with four components, the digests of their updates, and the registers that they give.
const fw1 = "b4c27708df6c0676f33b54b914ddc9d4e29612c78cce10a4dd535d9f3e4bbde9"
const fw2 = "90bd3e03369629e2dbdada5db554c628392cc9d456217ba25f2db0ff0c24fa37"
const loader = "e5a08ffd3d7509c66e79642edbdcd8ed889269a7164c718afca541304188423d"
const linux6 = "1d92ad4b6987fa0347cc5d2fb6cf9e47c83f4f6caeb3b5ef6f629730528921c3"
const linux7 = "fb848c99b9a43ec7866a23ea000c1939a168f5ff17314a0b88c7be711d7ef7d0"
const linux8 = "5a3df89da7bf23d71ec63f111d9171c3f05047380a17812f20248e63cfded4fb"
const initrd6 = "396ee89382efc154e95d7875976cce373a797fe93687ca8a27589116644c4bcd"
const after_fw1 = "d178973815433fb05963afc97100037c0dc91f589592077f4575e6dbb78ae056"
const after_fw2 = "0c15afcb877b7c89db09c6cecef1feb01bccb03ae2405c8b011488389ea87b84"
const after_linux6 = "dd4a123a5dc58f91125f1e095413941f8dcd0e9b5d756be511cda68b461400a2"
const after_linux7 = "8535a56ff11c15cc072519cdfc06b9d352fe6569aac39c5c4c4b85a7255f72f1"
const after_linux8 = "faf6adc222775ec8637ef2d5461d4c0fcf403ddaddc543af83e855b0fa1579ee"
const after_initrd6 = "8ed36081e4999dda641d86a3c530452366aff2faa770fe829eaae5e6ab056825"
const after_initrd7 = "a489b0bc19a2b7990ff60766a11c774889720c7e428be4a6ba371a637abd168a"
const after_initrd8 = "72363b24b33f21f312c01a478b2ddf3da806bbed83ffd0f3ad0565dfc92e8a4b"

fn machine_log(firmware: Str, kernel: Str, initrd: Str) -> Text {
  "firmware 0 {firmware}\nloader 4 {loader}\nkernel 4 {kernel}\ninitrd 9 {initrd}\n"
}

fn machine_set(name: Str, firmware: Str, kernel: Str, initrd: Str) -> Text {
  "\n" + set_text(name, [(0, firmware), (4, kernel), (9, initrd)])
}

const january_sets: List<Text> = [
  machine_set("trusted", after_fw1, after_linux6, after_initrd6),
  machine_set("trusted+fw2", after_fw2, after_linux6, after_initrd6),
  machine_set("trusted+linux7", after_fw1, after_linux7, after_initrd7),
  machine_set("trusted+fw2+linux7", after_fw2, after_linux7, after_initrd7),
  machine_set("trusted+linux8", after_fw1, after_linux8, after_initrd8),
  machine_set("trusted+fw2+linux8", after_fw2, after_linux8, after_initrd8),
]

const policy_with_updates = "policy good.log --updates updates.txt"

// The machine's policy allows fw2 and linux7, but not linux8.
fn with_updates(updates: Str, scene: fn()) {
  with_tool(() => {
    write_file("good.log", machine_log(fw1, linux6, initrd6))
    write_file("policy", january_sets[..4].join(""))
    write_file("updates.txt", updates)
    scene()
  })
}

const release_with_updates: Text = "{plain_release} --updates updates.txt"

// The lines that the updates add to this boot's refusal, which is otherwise the same as without.
fn added_lines(boot: Str) -> List<Text> {
  write_file("boot.log", boot)
  usual = run_command(plain_release)
  outcome = run_command(release_with_updates)
  expect usual.exit_code == 1 and outcome.exit_code == 1 and outcome.stdout == ""
  added = outcome.stderr.strip_prefix(usual.stderr) else panic("the usual report comes first")
  added.lines().map(line => "{line}")
}

// A model of the updates, which tries each combination in turn. With few digests, updates are often
// rivals, and one's new digest is often another's old one.
type Build = Int where 0 <= it <= 4
type UpdateName = a | b | c | d

data Step { slot: Slot, build: Build }
data Change { name: UpdateName, from: Build, to: Build }

fn build_digest(build: Build) -> Text { "{build}".repeat(64) }

fn Step.line(self) -> Text { "stage {@slot.index} {build_digest(@build)}" }

fn steps_log(steps: [Step]) -> Text { steps.map(step => step.line()).join("\n") }

fn changes_text(changes: [Change]) -> Text {
  changes
    .map(change => "{change.name.name} {build_digest(change.from)} {build_digest(change.to)}")
    .join("\n")
}

fn may_follow(earlier: [Change], change: Change, trusted: [Step]) -> Bool {
  trusted.any(step => step.build == change.from)
    and change.to != change.from
    and not earlier.any(other => other.name == change.name and other.from == change.from)
}

fn good_changes(changes: [Change], trusted: [Step]) -> List<Change> {
  var good = List<Change>()
  for change in changes {
    if may_follow(good, change, trusted) { good.push(change) }
  }

  good
}

fn model_combinations(changes: [Change]) -> List<List<UpdateName>> {
  var names = List<UpdateName>(), choices: List<List<UpdateName>> = [[]]
  for change in changes { names.push_unique(change.name) }
  for name in names { choices.append(choices.map(choice => choice + [name])) }

  choices.filter(choice => {
    applied = changes.filter(change => choice.has(change.name))
    applied.all(change => applied.count(other => other.from == change.from) == 1)
  })
}

fn model_apply(trusted: [Step], changes: [Change], choice: [UpdateName]) -> List<Step> {
  trusted.map(step => {
    found = changes.first_where(change => choice.has(change.name) and change.from == step.build)
    Step { ..step, build: found?.to else step.build }
  })
}

fn model_register(steps: [Step], slot: Slot) -> Text {
  var value = zeros
  for step in steps.filter(step => step.slot == slot) {
    bytes = codec.from_hex(value + build_digest(step.build)) else panic("both are hex")
    value = codec.hex(sha256.sha256(bytes))
  }

  value
}

fn model_policy(trusted: [Step], changes: [Change]) -> Text {
  model_combinations(changes)
    .map(choice => {
      steps = model_apply(trusted, changes, choice)
      name = "trusted" + choice.map(update => "+{update.name}").join("")
      "\n" + set_text(name, Slot.all.map(slot => (slot.index, model_register(steps, slot))))
    })
    .join("")
}

fn model_step(steps: [Step], at: Int) -> Text {
  step = steps.get(at) else return "has no more events"
  "line {at + 1}: {step.line()}"
}

fn model_departure(boot: [Step], steps: [Step]) -> Int {
  if boot == steps { Int.max_value() } else { boot.common_prefix(steps).size }
}

fn model_added_lines(boot: [Step], trusted: [Step], changes: [Change]) -> List<Text> {
  var best = List<UpdateName>(), expected = copy trusted
  for choice in model_combinations(changes) {
    steps = model_apply(trusted, changes, choice)
    if model_departure(boot, steps) > model_departure(boot, expected) {
      best = choice
      expected = steps
    }
  }

  names = best.map(update => "{update.name}").join("+")
  if best.is_empty() { return ["no update explains more of the log"] }
  if boot == expected {
    return ["the log is the reference with {names}, which the policy doesn't accept"]
  }

  at = model_departure(boot, expected)
  [
    "with {names}, the log first departs from the reference at event {at + 1}:",
    "  log        {model_step(boot, at)}",
    "  reference  {model_step(expected, at)}",
  ]
}

test "the sets for updates agree with a simple model" (
  first: Step,
  rest: List<Step>,
  changes: List<Change>,
) with scenarios {
  trusted = [first] + rest
  good = good_changes(changes, trusted)
  with_updates(changes_text(good), () => {
    write_file("good.log", steps_log(trusted))
    expect run_command(policy_with_updates) == CommandResult { stdout: model_policy(trusted, good) }

    if good != changes {
      write_file("updates.txt", changes_text(changes))
      outcome = run_command(policy_with_updates)
      line_number = changes.common_prefix(good).size + 1
      expect outcome.exit_code == 2 and outcome.stdout == ""
      expect outcome.stderr.starts_with("bootgate: updates.txt: line {line_number}: ")
    }
  })
}

// The boot has any of the changes, even half of an update or two rivals, and may end another way.
test "a refusal's added lines agree with a simple model" (
  trusted: [Step; 6],
  changes: [(Change, Bool); 8],
  kept: u8,
  ending: List<Step>,
) with scenarios {
  good = good_changes(changes.map(((change, _)) => change), trusted)
  installed = good.filter(change => changes.has((change, true)))
  updated = model_apply(trusted, installed, UpdateName.all)
  with_updates(changes_text(good), () => {
    write_file("good.log", steps_log(trusted))
    for boot in [updated, updated.first_items(kept % 7) + ending] {
      expect added_lines(steps_log(boot)) == model_added_lines(boot, trusted, good)
    }
  })
}

fn expect_bad_list(outcome: CommandResult) {
  expect outcome.exit_code == 2 and outcome.stdout == "" and outcome.stderr.contains("--any")
}

// The registers' lines in the printed sets, with `any` put in by hand.
fn model_any(sets: Str, listed: [Int]) -> Text {
  sets.lines()
    .map(line => {
      found = listed.first_where(register => line.starts_with("{register} "))
      if found is some(register) { "{register} any\n" } else { "{line}\n" }
    })
    .join("")
}

fn any_option(listed: [Int]) -> Text { "--any " + listed.map(register => "{register}").join(",") }

test "the sets for a list are the model's, edited by hand" (
  trusted: [Step; 4],
  changes: List<Change>,
  first: Register,
  rest: List<Register>,
) with scenarios {
  good = good_changes(changes, trusted)
  listed = ([first] + rest).map(register => Int(register))
  with_updates(changes_text(good), () => {
    write_file("good.log", steps_log(trusted))
    outcome = run_command("{policy_with_updates} {any_option(listed)}")
    if Set.of(listed).size == 16 {
      expect_bad_list(outcome)
    } else if trusted.all(step => listed.has(step.slot.index)) {
      expect outcome == bad_input(nothing_checked)
    } else {
      expect outcome == CommandResult { stdout: model_any(model_policy(trusted, good), listed) }
    }
  })
}

const nothing_checked = "--any can't list every register that the log extends, "
  + "since its sets would accept an unmeasured boot"

test "no computed policy gives the secret to a boot that measured nothing" (
  trusted: List<Step>,
  changes: List<Change>,
  slots: List<Slot>,
  other: Register,
) with scenarios {
  listed = slots.map(slot => slot.index) + [Int(other)]
  with_updates(changes_text(good_changes(changes, trusted)), () => {
    write_file("good.log", steps_log(trusted))
    added = run_command("{policy_with_updates} {any_option(listed)}").stdout
    write_file("policy", good_set("current") + added)
    write_file("boot.log", "")
    outcome = run_command(plain_release)
    expect (outcome.exit_code, outcome.stdout) == (1, "")
  })
}
