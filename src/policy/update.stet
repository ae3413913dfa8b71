// Updates to a trusted log, and the combinations in which they may be installed.
pub module

import replay { Digest, Event }
import ./policy { SetName }

pub const max_updates = 12

// Names decide which lines are one update, so two that look the same have to be the same.
pub type UpdateName = Text where it.size > 0 and it.bytes.all(byte => '!' <= byte <= '~')

// An update maps each digest that it replaces to the new one.
pub data Update { name: UpdateName, replacements: Map<Digest, Digest> }

pub type Updates = List<Update> where it.size <= max_updates

// Some of the updates, as a binary number whose lowest bit is the first update.
pub type Choice = Int where 0 <= it < 1 << max_updates

pub const no_update: Choice = 0

pub fn is_chosen(choice: Choice, at: Int) -> Bool {
  claim result == (0 <= at and choice % 2.power(at + 1) >= 2.power(at))

  0 <= at < max_updates and (choice >> at) % 2 == 1
}

pub spec fn are_rivals(first: Update, second: Update) -> Bool {
  any digest, _ in first.replacements { second.replacements.has(digest) }
}

// Whether the choice leaves out the update at `at`, or all of its rivals in the positions before
// `end`.
spec fn has_no_rival_before(updates: Updates, choice: Choice, at: Int, end: Int) -> Bool {
  update = updates.get(at) else return true
  every other in 0..min(end, updates.size) {
    if is_chosen(choice, other) and is_chosen(choice, at) { not are_rivals(updates[other], update) }
  }
}

// Whether this is a choice among these updates that holds no two rivals. Each update is compared
// with just those before it, which covers every pair, and doesn't make an update its own rival.
pub spec fn is_combination(updates: Updates, choice: Choice) -> Bool {
  choice < 1 << updates.size
    and every at in 0..updates.size { has_no_rival_before(updates, choice, at, end: at) }
}

pub spec fn is_rising(choices: [Choice]) -> Bool {
  every later in 0..choices.size {
    every earlier in 0..later { choices[earlier] < choices[later] }
  }
}

// Whether these are all of the combinations, once each and in order.
pub spec fn are_combinations(updates: Updates, choices: [Choice]) -> Bool {
  is_rising(choices)
    and every choice: Choice { choices.has(choice) == is_combination(updates, choice) }
}

pub fn combinations(updates: Updates) -> List<Choice> {
  claim are_combinations(updates, result)
  claim result.first() == no_update

  var choices = List<Choice>()
  for choice in 0..1 << updates.size {
    invariant choices.size == choice and every at, listed in choices { listed == at }

    choices.push(choice)
  }

  // Of all those choices, each pair of rivals removes the ones that hold both. Going by pairs means
  // that two updates' digests are compared once, and not once for each choice.
  for second in 0..updates.size {
    invariant is_rising(choices) and choices.first() == no_update
    invariant every choice: Choice {
      choices.has(choice)
        == (choice < 1 << updates.size
          and every done in 0..second { has_no_rival_before(updates, choice, done, end: done) })
    }

    spec before = choices
    for first in 0..second {
      invariant is_rising(choices) and choices.first() == no_update
      invariant every choice: Choice {
        choices.has(choice)
          == (before.has(choice) and has_no_rival_before(updates, choice, second, end: first))
      }

      if updates[first].replacements.any((digest, _) => updates[second].replacements.has(digest)) {
        choices.retain(choice => not (is_chosen(choice, first) and is_chosen(choice, second)))
      }
    }
  }

  choices
}

pub fn is_replaced(updates: Updates, digest: Digest) -> Bool {
  updates.any(update => update.replacements.has(digest))
}

// The digest that an event of the trusted log has once the chosen updates are applied.
pub fn digest_under(updates: Updates, choice: Choice, digest: Digest) -> Digest {
  claim if is_combination(updates, choice) {
    every at, update in updates {
      if is_chosen(choice, at) and update.replacements.get(digest) is some(new) { result == new }
    }
  }

  claim result == digest
    or any at, update in updates { is_chosen(choice, at) and update.replacements.has(digest) }

  for at, update in updates {
    if is_chosen(choice, at) and update.replacements.get(digest) is some(new) { return new }
  }

  digest
}

pub spec fn updated(trusted_log: [Event], updates: Updates, choice: Choice) -> List<Event> {
  claim if choice == no_update { result == trusted_log }

  trusted_log.map(event => Event { ..event, digest: digest_under(updates, choice, event.digest) })
}

pub fn apply(trusted_log: [Event], updates: Updates, choice: Choice) -> List<Event> {
  claim result == updated(trusted_log, updates, choice)

  trusted_log.map(event => Event { ..event, digest: digest_under(updates, choice, event.digest) })
}

pub spec fn chosen_names(updates: Updates, choice: Choice) -> List<Text> {
  range_list(0, updates.size).filter(at => is_chosen(choice, at)).map(at => updates[at].name)
}

pub fn names(updates: Updates, choice: Choice) -> List<Str> {
  claim result == chosen_names(updates, choice)

  var chosen = List<Str>()
  for at, update in updates {
    if is_chosen(choice, at) { chosen.push(update.name) }
  }

  chosen
}

// The name, followed by `+` and the name of each chosen update.
pub fn set_name(name: SetName, updates: Updates, choice: Choice) -> SetName {
  claim result.bytes
    == name.bytes + chosen_names(updates, choice).flat_map(chosen => ['+'] + chosen.bytes)

  var joined = name
  for chosen in names(updates, choice) { joined.add("+{chosen}") }
  joined
}
