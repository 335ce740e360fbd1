// The tables that come with the program, for the other tests to use.
import ./symbols { Symbols }

pub const ipa_file: [u8] = embed "../tables/ipa.txt"
pub const respelling_file: [u8] = embed "../tables/respelling.txt"

pub fn ipa() -> Symbols { Symbols.read(ipa_file.utf8_lossy()) }

pub fn respelling() -> Symbols { Symbols.read(respelling_file.utf8_lossy()) }
