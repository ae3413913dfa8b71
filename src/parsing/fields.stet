// The fields that the files share, and what can be wrong with a line of any of them.
pub module

import codec
import replay { Digest, Register }

pub table Problem | message: Str {
  bad_event       | "expected a stage, a register and a digest"
  bad_register    | "the register isn't a number from 0 to 15"
  bad_digest      | "the digest isn't 64 hex digits"
  bad_heading     | "expected `set` and a name of one word"
  bad_entry       | "expected a register, and a digest or `any`"
  wrong_register  | "a set has to list registers 0 to 15 in order"
  incomplete_set  | "this set doesn't list all sixteen registers"
  unchecked_set   | "this set checks no register, so it would accept every boot"
  bad_update      | "expected a name of one word, an old digest and a new digest"
  bad_name        | "an update's name can only have the ASCII characters ! to ~"
  unknown_digest  | "no event of the trusted log has the old digest"
  same_digest     | "the new digest is the same as the old one"
  repeated_digest | "this update already replaces the old digest"
  extra_update    | "there can't be more than twelve updates"
}

// This holds nothing from the file, which could be the secret, named in the wrong place.
pub data InvalidLine { line_number: Int, problem: Problem }

internal fn parse_register(word: [u8]) -> Register? {
  // The specs write 15 in place of `Register`'s range, so that a slip in that would fail a proof.
  claim match word.parse_digits(10) {
    some(number) if number <= 15 => result is some(register) and register == number
    else => result is none
  }

  Register.of(try word.parse_digits(10))
}

internal fn parse_digest(word: [u8]) -> Digest? {
  claim (result is not none) == (word.size == 64 and codec.is_hex(word))
  claim if result is some(digest) {
    codec.hex_decoded(word) is some(bytes) and digest[..] == bytes
  }

  bytes = try codec.from_hex(word)
  var digest: Digest = [0; 32]
  if bytes.size != digest.size { return none }

  digest.copy_from(bytes)
  digest
}
