// Decides what a chapter needs, by comparing its text with the hashes that the service listed.
import codec
import sha256
import ./draft { Action }

pub type Catalog {
  // One for each live chapter, in reading order. There are none if the service didn't list them.
  pub readonly hashes: List<Text>,
}

pub fn Catalog.new(take hashes: List<Text>) -> Catalog {
  claim result.hashes == old hashes

  Catalog { hashes }
}

pub fn Catalog.action_for(self, index: Size, text: [u8]) -> Action {
  // A chapter is skipped just if the service listed exactly its text under its number.
  spec is_live = index < @hashes.size
  spec own = codec.hex_of(sha256.sha256_of(text))
  claim (result is :skip) == (is_live and @hashes[index] == own)

  listed = @hashes.get(index) else return :add
  if codec.hex(sha256.sha256(text)) == listed { :skip } else { :add }
}
