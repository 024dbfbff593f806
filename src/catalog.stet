// Decides what a chapter needs, by comparing its text with the hashes that the service listed.
// Chapters are compared and accepted in reading order, so each is compared with the book as it will
// be when that chapter is due.
import codec
import sha256
import ./draft { Action }
import ./numbering { Number }

// Why a chapter can't go under its number.
pub data Refusal { reason: Text }

pub type Catalog {
  // One for each live chapter, in reading order. There are none if the service didn't list them.
  pub readonly hashes: List<Text>,
  // Where each of them comes in that list.
  indexes: Map<Text, List<Size>>,
  // The numbers in the editor's list, and whether every live one is among them.
  in_list: Set<Number>,
  is_list_whole: Bool,
  // The numbers of the corrections among the chapters that have been accepted.
  corrected: Set<Number> = Set(),
}
  claim every hash in @hashes { @indexes.has(hash) }
  claim every hash, found in @indexes { are_indexes_of(@hashes, hash, found) }
  claim if @is_list_whole {
    every i, _ in @hashes { @in_list.has(i + 1) }
  }
  claim every method { @hashes == old @hashes and @in_list == old @in_list }

// Whether `found` has just the indexes of this hash, from the lowest up.
spec fn are_indexes_of(hashes: [Text], hash: [u8], found: [Size]) -> Bool {
  found.is_sorted()
    and (every i in found { i < hashes.size and hashes[i] == hash })
    and every i, listed in hashes {
      if listed == hash { found.has(i) }
    }
}

pub fn Catalog.new(hashes: [Text], numbers: [Number]) -> Catalog {
  claim result.hashes == hashes and result.corrected.is_empty()
  claim every number: Number { result.in_list.has(number) == numbers.has(number) }

  in_list = Set.of(numbers)
  var indexes = Map<Text, List<Size>>(), is_list_whole = true
  for index, hash in hashes {
    indexes.get_or_insert(hash, []).push(index)
    if not in_list.has(index + 1) { is_list_whole = false }
  }

  Catalog { hashes, indexes, in_list, is_list_whole }
}

// Whether the service listed this hash under this number, and that isn't one of `ignored`.
spec fn Catalog.lists(self, hash: [u8], number: Int, ignored: Set<Number>) -> Bool {
  1 <= number <= @hashes.size and @hashes[number - 1] == hash and not ignored.has(number)
}

fn Catalog.lowest_number_of(self, hash: Str, ignored: Set<Number>) -> Int? {
  claim if result is some(lowest) { @lists(hash, lowest, ignored) }
  claim every i, _ in @hashes {
    if @lists(hash, i + 1, ignored) { result is some(lowest) and lowest <= i + 1 }
  }

  found = try @indexes.get(hash)
  found[try found.find_where(index => not ignored.has(index + 1))] + 1
}

// Fails if the chapter's number is live with another text, unless it's a correction, or if it's new
// and has the text of a number that the list leaves out. `is_named` says whether --revise names it.
pub fn Catalog.action_for(self, number: Number, text: [u8], is_named: Bool) -> Action
    fails Refusal {
  spec own = codec.hex_of(sha256.sha256_of(text))
  spec is_live = number <= @hashes.size
  spec is_unchanged = is_live and @hashes[number - 1] == own

  // A chapter is skipped just if the service listed exactly its text under its number.
  claim (succeeds and result is :skip) == is_unchanged

  // A new number never gets a text that the service listed under a number that's left out.
  claim (succeeds and result is :add)
    == (not is_live and every i, listed in @hashes { listed != own or @in_list.has(i + 1) })

  // It only replaces the text that was listed under a named number, and never by one that stays
  // live.
  claim (succeeds and result is :replace(_))
    == (is_live
      and not is_unchanged
      and is_named
      and every i, _ in @hashes { not @lists(own, i + 1, @corrected) })
  claim if succeeds and result is :replace(replaced) { replaced == @hashes[number - 1] }

  // The reason gives the lowest number that makes it misplaced, and no number if none does.
  spec harmless = if is_live { @corrected } else { @in_list }
  claim if fails Refusal(refusal) {
    every i, _ in @hashes {
      if @lists(own, i + 1, harmless)
          and every lower in 0..i { not @lists(own, lower + 1, harmless) } {
        refusal.reason == "its text is published as chapter {i + 1}"
      }
    }
  }

  claim if fails Refusal(refusal) {
    (any i, _ in @hashes { @lists(own, i + 1, harmless) })
      or refusal.reason == "it differs from the published text, and --revise doesn't name it"
  }

  // A long text takes a while to hash, and most new ones needn't be.
  is_new = number > @hashes.size
  if is_new and @is_list_whole { return :add }

  hash = codec.hex(sha256.sha256(text))
  if @hashes.get(number - 1) == hash { return :skip }

  if @lowest_number_of(hash, ignored: if is_new { @in_list } else { @corrected }) is some(other) {
    fail Refusal { reason: "its text is published as chapter {other}" }
  }

  listed = @hashes.get(number - 1) else return :add
  if is_named { return :replace(listed) }

  fail Refusal { reason: "it differs from the published text, and --revise doesn't name it" }
}

// Records what the next chapter needs. A correction counts from now on, since no later chapter can
// be due until it has its receipt.
pub fn Catalog.accept(edit self, number: Number, action: Action) {
  claim every other: Number {
    @corrected.has(other)
      == ((old @corrected).has(other) or (other == number and action is :replace(_)))
  }

  if action is :replace(_) { @corrected.add(number) }
}

// Whether the chapter would be misplaced under an earlier number, if that weren't corrected.
pub fn Catalog.depends_on_correction(self, number: Number, text: [u8]) -> Bool {
  spec own = codec.hex_of(sha256.sha256_of(text))
  claim result
    == (number <= @hashes.size and @hashes[number - 1] != own and any i in 0..number - 1 {
      @hashes[i] == own and @corrected.has(i + 1) and every lower in 0..i { @hashes[lower] != own }
    })

  listed = @hashes.get(number - 1) else return false
  hash = codec.hex(sha256.sha256(text))
  first = @indexes.get(hash)?.first() else return false
  hash != listed and first + 1 < number and @corrected.has(first + 1)
}
