// A small sample of a file's text, from which to estimate how much two files share. Each run of
// three words is a passage, and the sample is the passages with the smallest hashes. So two files
// that share a passage tend to both keep it or both leave it out.
import fnv
import html
import splitmix

const max_passages = 128

// Text past this point is still stored and served, but isn't compared.
pub const max_compared_bytes = 4 << 20

// The passages' hashes, in ascending order. A file that isn't text has none.
pub data Fingerprint { passages: List<u32> = [] }

pub fn Fingerprint.of(bytes: [u8]) -> Fingerprint {
  var hashes = passages_of(bytes)
  hashes.sort()
  hashes.dedup()
  Fingerprint { passages: copy hashes.first_items(max_passages) }
}

// The hashes of all of a file's passages, in the order of its text.
pub fn passages_of(bytes: [u8]) -> List<u32> {
  start = bytes.first_items(max_compared_bytes)
  if start.has(0) { return [] }

  text = start.utf8_lossy()
  is_markup = text.trim_prefix("\u{feff}").trim_start().starts_with("<")
  words = if is_markup {
    word_hashes(main_text(text).replace("\u{a0}", " "))
  } else {
    word_hashes(text)
  }

  var hashes = List<u32>()
  for i in 2..words.size {
    hash = splitmix.mix(words[i] ^ splitmix.mix(words[i - 1] ^ splitmix.mix(words[i - 2])))
    hashes.push(u32.wrap(hash))
  }

  hashes
}

// The file has no passage up to this hash but those in the sample. Above it, nothing is known.
pub fn Fingerprint.ceiling(self) -> u32 {
  if @passages.size < max_passages { u32.max_value() } else { @passages[max_passages - 1] }
}

// The share of two files' passages that both have, as far as both samples go. A percentage would be
// too coarse to tell apart pages from one long template.
pub fn Fingerprint.thousandths_alike(self, other: Fingerprint) -> Int {
  ceiling = min(@ceiling(), other.ceiling())
  ours = @passages[..@passages.partition_point(it => it <= ceiling)]
  theirs = other.passages[..other.passages.partition_point(it => it <= ceiling)]
  var both = 0, at = 0
  for passage in ours {
    while at < theirs.size and theirs[at] < passage { at += 1 }
    if theirs.get(at) == passage { both += 1 }
  }

  if both == 0 { 0 } else { both * 1_000 / (ours.size + theirs.size - both) }
}

// Roughly how many different passages the whole file has.
pub fn Fingerprint.estimated_passages(self) -> Int {
  (@passages.size << 32) / (Int(@ceiling()) + 1)
}

// A page's text without its theme, which changes between releases and is the same on every page.
fn main_text(markup: Str) -> Text {
  var text = "", theme_depth = 0
  for token in html.tokenizer(markup) {
    match token {
      :start(tag) if is_theme(tag.name) and not tag.is_self_closing => theme_depth += 1
      :end(name) if is_theme(name) and theme_depth > 0 => theme_depth -= 1
      :text(words) => if theme_depth == 0 { text.add(words) }
      else => text.push(' ')
    }
  }

  text
}

fn is_theme(tag: Str) -> Bool {
  tag is "script" | "style" | "nav" | "header" | "footer" | "aside"
}

fn word_hashes(text: Str) -> List<u64> {
  var hashes = List<u64>()
  for word in text.lower_ascii().bytes.split_where(byte => not is_word_byte(byte)) {
    if not word.is_empty() { hashes.push(fnv.hash_64(word)) }
  }

  hashes
}

fn is_word_byte(byte: u8) -> Bool { byte.is_letter() or byte.is_digit() or byte >= 0x80 }
