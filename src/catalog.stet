// Decides what a chapter needs, by comparing its text with the hashes that the service listed.
import codec
import sha256
import ./draft { Action }
import ./failure { Failure }
import ./numbering { Number }

pub type Catalog {
  // How many chapters are live, or none if the service didn't say.
  pub readonly count: Size?,
  // One for each live chapter, in reading order. There are none if the service didn't list them.
  pub readonly hashes: List<Text>,
  // Where each of them first comes in that list.
  first_indexes: Map<Text, Size>,
}
  claim every hash in @hashes { @first_indexes.has(hash) }
  claim every hash, index in @first_indexes { is_first(@hashes, hash, index) }

spec fn is_first(hashes: [Text], hash: [u8], index: Int) -> Bool {
  0 <= index < hashes.size and hashes[index] == hash and every i in 0..index { hashes[i] != hash }
}

pub fn Catalog.new(count: Size?, hashes: [Text]) -> Catalog {
  claim result.count == count and result.hashes == hashes

  var first_indexes = Map<Text, Size>()
  for index, hash in hashes {
    if not first_indexes.has(hash) { first_indexes[hash] = index }
  }

  Catalog { count, hashes, first_indexes }
}

// Fails if the chapter's number is live with another text, unless it's a correction. `is_named`
// says whether --revise names it.
pub fn Catalog.action_for(self, number: Number, text: [u8], is_named: Bool) -> Action {
  spec own = codec.hex_of(sha256.sha256_of(text))
  spec is_live = number <= @hashes.size
  spec is_unchanged = is_live and @hashes[number - 1] == own

  // A chapter is skipped just if the service listed exactly its text under its number.
  claim (succeeds and result is :skip) == is_unchanged
  claim (succeeds and result is :add) == not is_live

  // It only replaces the text that was listed under a named number, and never by one that's live.
  claim (succeeds and result is :replace(_))
    == (is_live and is_named and every listed in @hashes { listed != own })
  claim if succeeds and result is :replace(replaced) { replaced == @hashes[number - 1] }

  // The reason gives the lowest number that has this text, if any does.
  claim if fails Failure(failure) {
    not failure.may_be_published and every i, _ in @hashes {
      if is_first(@hashes, own, i) { failure.reason == "its text is published as chapter {i + 1}" }
    }
  }

  listed = @hashes.get(number - 1) else return :add
  hash = codec.hex(sha256.sha256(text))
  if hash == listed { return :skip }

  if @first_indexes.get(hash) is some(other) {
    fail Failure { reason: "its text is published as chapter {other + 1}" }
  }

  if is_named { return :replace(listed) }

  fail Failure { reason: "it differs from the published text, and --revise doesn't name it" }
}
