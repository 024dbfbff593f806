// Decides what a chapter needs, by comparing its text with the hashes that the service listed.
// Chapters have to be compared in reading order, so that each is compared with the book as it will
// be when that chapter is due.
import codec
import sha256
import ./draft { Action }
import ./failure { Failure }
import ./numbering { Number }

pub type Verdict =
  | needs(Action)
  | misplaced(other: Int)  // Its text is live under this other number.
  | changed                // It differs from the live text, and --revise doesn't name it.

// Fails if the chapter can't go under its number.
pub fn Verdict.action(self) -> Action {
  claim if succeeds { self == :needs(result) } else { self is not :needs(_) }
  claim if fails Failure(failure) {
    not failure.may_be_published
      and failure.reason
        == if self is :misplaced(other) {
          "its text is published as chapter {other}"
        } else {
          "it differs from the published text, and --revise doesn't name it"
        }
  }

  match self {
    :needs(action) => action
    :misplaced(other) => fail Failure { reason: "its text is published as chapter {other}" }
    :changed => fail Failure {
      reason: "it differs from the published text, and --revise doesn't name it",
    }
  }
}

pub data Comparison {
  verdict: Verdict,
  // The chapter would be misplaced under an earlier number, if that weren't corrected.
  depends_on_correction: Bool,
}

pub type Catalog {
  // One for each live chapter, in reading order. There are none if the service didn't list them.
  pub readonly hashes: List<Text>,
  // Where each of them comes in that list.
  indexes: Map<Text, List<Size>>,
  // The numbers in the editor's list, and whether every live one is among them.
  in_list: Set<Number>,
  is_list_whole: Bool,
  // The numbers of the corrections among the chapters that have been compared.
  corrected: Set<Number> = Set(),
}
  claim every hash in @hashes { @indexes.has(hash) }
  claim every hash, found in @indexes { are_indexes_of(@hashes, hash, found) }
  claim if @is_list_whole {
    every i, _ in @hashes { @in_list.has(i + 1) }
  }
  claim every method { @hashes == old @hashes and @in_list == old @in_list }

// Whether `found` has just the indexes of this hash, from the lowest up.
spec fn are_indexes_of(hashes: [Text], hash: [u8], found: [Size]) -> Bool {
  found.is_sorted()
    and (every i in found { i < hashes.size and hashes[i] == hash })
    and every i, listed in hashes {
      if listed == hash { found.has(i) }
    }
}

pub fn Catalog.new(hashes: [Text], numbers: [Number]) -> Catalog {
  claim result.hashes == hashes and result.corrected.is_empty()
  claim every number: Number { result.in_list.has(number) == numbers.has(number) }

  in_list = Set.of(numbers)
  var indexes = Map<Text, List<Size>>(), is_list_whole = true
  for index, hash in hashes {
    indexes.get_or_insert(hash, []).push(index)
    if not in_list.has(index + 1) { is_list_whole = false }
  }

  Catalog { hashes, indexes, in_list, is_list_whole }
}

// Whether the service listed this hash under this number, and that isn't one of `ignored`.
spec fn Catalog.lists(self, hash: [u8], number: Int, ignored: Set<Number>) -> Bool {
  1 <= number <= @hashes.size and @hashes[number - 1] == hash and not ignored.has(number)
}

fn Catalog.lowest_number_of(self, hash: Str, ignored: Set<Number>) -> Int? {
  claim if result is some(lowest) { @lists(hash, lowest, ignored) }
  claim every i, _ in @hashes {
    if @lists(hash, i + 1, ignored) { result is some(lowest) and lowest <= i + 1 }
  }

  found = try @indexes.get(hash)
  found[try found.find_where(index => not ignored.has(index + 1))] + 1
}

// Compares the next chapter, and remembers it if it's a correction. That counts from now on, since
// no later chapter can be due until it has its receipt. `is_named` says whether --revise names it.
pub fn Catalog.compare(edit self, number: Number, text: [u8], is_named: Bool) -> Comparison {
  spec own = codec.hex_of(sha256.sha256_of(text))
  spec is_live = number <= (old @hashes).size
  spec is_unchanged = is_live and (old @hashes)[number - 1] == own
  spec corrected = old @corrected

  // A chapter is skipped just if the service listed exactly its text under its number.
  claim (result.verdict is :needs(:skip)) == is_unchanged

  // A new number never gets a text that the service listed under a number that's left out.
  claim (result.verdict is :needs(:add))
    == (not is_live and every i, listed in @hashes { listed != own or @in_list.has(i + 1) })

  // It only replaces the text that was listed under a named number, and never by one that stays
  // live.
  claim (result.verdict is :needs(:replace(_)))
    == (is_live
      and not is_unchanged
      and is_named
      and every i, _ in @hashes { not @lists(own, i + 1, corrected) })
  claim if result.verdict is :needs(:replace(replaced)) { replaced == @hashes[number - 1] }

  // Any other chapter is misplaced under the lowest number that makes it so, or else has changed.
  spec harmless = if is_live { corrected } else { old @in_list }
  claim if result.verdict is not :needs(_) {
    every i, _ in @hashes {
      if @lists(own, i + 1, harmless)
          and every lower in 0..i { not @lists(own, lower + 1, harmless) } {
        result.verdict == :misplaced(i + 1)
      }
    }
  }

  claim if result.verdict is :misplaced(_) {
    any i, _ in @hashes { @lists(own, i + 1, harmless) }
  }

  // It depends on a correction just if the lowest number that has its text is an earlier one that's
  // corrected.
  claim result.depends_on_correction
    == (is_live and not is_unchanged and any i in 0..number - 1 {
      @hashes[i] == own and corrected.has(i + 1) and every lower in 0..i { @hashes[lower] != own }
    })

  // Just a correction is remembered.
  claim every other: Number {
    @corrected.has(other)
      == (corrected.has(other) or (other == number and result.verdict is :needs(:replace(_))))
  }

  // A long text takes a while to hash, and most new ones needn't be.
  if number > @hashes.size and @is_list_whole {
    return Comparison { verdict: :needs(:add), depends_on_correction: false }
  }

  hash = codec.hex(sha256.sha256(text))
  verdict = @verdict_on(number, hash, is_named)
  depends_on_correction = @depends_on_correction(number, hash)
  if verdict is :needs(:replace(_)) { @corrected.add(number) }

  Comparison { verdict, depends_on_correction }
}

fn Catalog.verdict_on(self, number: Number, hash: Str, is_named: Bool) -> Verdict {
  if @hashes.get(number - 1) == hash { return :needs(:skip) }

  is_live = number <= @hashes.size
  if @lowest_number_of(hash, ignored: if is_live { @corrected } else { @in_list }) is some(other) {
    return :misplaced(other)
  }

  if not is_live { return :needs(:add) }
  if is_named { :needs(:replace(@hashes[number - 1])) } else { :changed }
}

fn Catalog.depends_on_correction(self, number: Number, hash: Str) -> Bool {
  @hashes.get(number - 1) is some(listed)
    and listed != hash
    and @lowest_number_of(hash, ignored: Set()) is some(lowest)
    and lowest < number
    and @corrected.has(lowest)
}
