// How much of a name the player has to type, for a place, a person or a thing.
import ./words { made_plain, words_of }

// Any one of its words will do. A person's takes an "s", which is how "'s" is spelled.
pub type Name { spellings: List<Text>, takes_s: Bool }

pub fn Name.new(title: Str, takes_s: Bool = false) -> Name {
  Name { spellings: words_of(made_plain(title)).map(word => word.spelling), takes_s }
}

const shortest_cut = 3

pub fn Name.fits(self, spelling: Str, may_be_cut: Bool = true) -> Bool {
  @has(spelling, may_be_cut)
    or (@takes_s and spelling.strip_suffix("s") is some(stem) and @has(stem, may_be_cut))
}

fn Name.has(self, spelling: Str, may_be_cut: Bool) -> Bool {
  if may_be_cut and spelling.size >= shortest_cut {
    @spellings.any(whole => whole.starts_with(spelling))
  } else {
    @spellings.has(spelling)
  }
}

test "any word of a name can be cut to three letters" {
  name = Name("String of Lights")
  expect name.fits(each("string", "str", "of", "light"))
  expect not name.fits(each("st", "o", "ring", "strings"))
  expect name.fits("lights", may_be_cut: false) and not name.fits("light", may_be_cut: false)
}

test "a person's name takes one s, whole or cut" {
  name = Name("Tam crabber", takes_s: true)
  expect name.fits(each("tams", "crabs", "crabbers"))
  expect not name.fits(each("tas", "tamss"))
  expect name.fits("tams", may_be_cut: false) and not name.fits("crabs", may_be_cut: false)
}
