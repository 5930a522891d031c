// Release names, and their order. Releases are ordered by number and not by the time of upload,
// since volunteers also upload old releases and patches to old branches.
import error

const max_name_bytes = 64
const letter = ascii_set_where(byte => byte is 'a'..='z')

// In the order in which they're released.
type Stage = dev | alpha | beta | candidate | final | post

table stage_named(word: Str) -> Stage? {
  "dev"          => :dev
  "a" or "alpha" => :alpha
  "b" or "beta"  => :beta
  "rc"           => :candidate
  "post"         => :post
  else           => none
}

// An earlier release has a smaller `sort_key`. Two spellings of one version, such as 1.2 and
// v1.2.0, have the same.
pub data Version { sort_key: Text, is_prerelease: Bool }

// Reads a name such as 1.10.2, v2.0, 2.0.0rc1 or 2.0.0-beta.2.
pub fn parse(name: Str) -> Version? {
  if name.size > max_name_bytes { return none }
  text = name.trim_prefix("v")
  stage_at = text.find_in(letter) else return version_of(text, :final, "0")
  count_at = text.skip(stage_at, letter)
  stage = try stage_named(text[stage_at..count_at])
  (numbers, count) = (text[..stage_at], text[count_at..])
  version_of(
    numbers.strip_suffix("-") else numbers.trim_suffix("."),
    stage,
    if count == "" { "0" } else { count.trim_prefix(".") },
  )
}

pub fn parse_or_fail(name: Str) -> Version {
  parse(name)
    else fail error.bad_request("a release's name is like 1.10.2 or 2.0rc1", code: "bad_name")
}

pub fn sort_key(name: Str) -> Text {
  claim result == key_of(name)

  parse(name)?.sort_key else panic("a release's name was checked as it was uploaded")
}

pub fn is_final(name: Str) -> Bool {
  claim result == names_final(name)

  not (parse(name)?.is_prerelease else panic("a release's name was checked as it was uploaded"))
}

// The versions that begin with the same numbers, whose sort keys are all between these two.
pub data Series { low: Text, high: Text }

pub const every_version = Series { low: "", high: "~" }

// Reads a name such as 1 or 1.2.
pub fn parse_series(name: Str) -> Series? {
  (first, second) = name.cut('.')
  major = try sortable(first)
  numbers = if second is some(minor) { "{major}.{try sortable(minor)}" } else { major }

  // A key leaves out its last zeros, so those of 1.0 begin where 1's do.
  Series { low: if second?.to_u64() == 0 { major } else { numbers }, high: "{numbers}~" }
}

// The names of a release's two series, such as 1.2 and then 1.
pub fn series_names(name: Str) -> List<Text> {
  key = sort_key(name)
  numbers = key.cut('-').0.split('.').map(it => it.to_u64() else panic("a key begins with numbers"))
  ["{numbers[0]}.{numbers.get(1) else 0}", "{numbers[0]}"]
}

pub fn Series.has(self, name: Str) -> Bool { @low < sort_key(name) < @high }

// Whether the release with one sort key is passed before another's, on the way in that direction.
pub fn comes_before(key: Str, other: Str, is_forward: Bool) -> Bool {
  if is_forward { key < other } else { other < key }
}

pub spec fn key_of(name: Str) -> [u8] {
  opaque
  if name.size > max_name_bytes { "" } else { parse(name)?.sort_key else "" }
}

pub spec fn names_final(name: Str) -> Bool {
  opaque
  name.size <= max_name_bytes and parse(name)?.is_prerelease == false
}

pub spec fn Series.covers(self, name: Str) -> Bool { @low < key_of(name) < @high }

// A final release beats any prerelease, and otherwise the newer one wins.
pub spec fn is_at_least_as_good(name: Str, other: Str) -> Bool {
  if names_final(name) == names_final(other) {
    not precedes(name, other)
  } else {
    names_final(name)
  }
}

pub spec fn precedes(name: Str, other: Str) -> Bool { key_of(name) < key_of(other) }

// Whether `name` is passed on the way from one release to another, in either direction.
pub spec fn is_between(from: Str, name: Str, to: Str) -> Bool {
  (precedes(from, name) and precedes(name, to)) or (precedes(to, name) and precedes(name, from))
}

fn version_of(numbers: Str, stage: Stage, count: Str) -> Version? {
  var parts = List<Text>()
  for number in numbers.split('.') { parts.push(try sortable(number)) }
  while parts.size > 1 and parts.last() == sortable("0") { _ = parts.pop() }

  // "-" sorts before ".", so every stage of 1.2 comes before 1.2.1.
  key = "{parts.join(".")}-{Int(stage)}-{try sortable(count)}"
  Version { sort_key: key, is_prerelease: Int(stage) < Int(Stage.final) }
}

fn sortable(digits: Str) -> Text? { "{try digits.to_u64()}".pad_start(20, '0') }
