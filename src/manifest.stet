// A release's list of files, with the hash of each and the topics that it defines.
import error
import json { Json }

pub const max_files = 50_000
const max_name_bytes = 1_024

// A path inside a documentation folder, such as "reference/linalg.html".
pub type FilePath = Text
  where is_file_path(it), "must be a relative path with no empty, . or .. part"

// Anything that a page defines, such as a function's name or a section's label.
pub type Topic = Text where 1 <= it.size <= max_name_bytes

pub type Sha256 = Text where is_sha256(it), "must be 64 lowercase hex digits"

pub data File { sha256: Sha256, topics: List<Topic> = [] }
pub data Manifest { files: Map<Text, File> }

// One line of a manifest, as a volunteer sends it.
pub data Entry is Json { path: FilePath, sha256: Sha256, topics: List<Topic> = [] }

// A browser rewrites backslashes and dot segments, so no address could reach such a path.
fn is_file_path(path: Str) -> Bool {
  path.size <= max_name_bytes
    and path.bytes.all(byte => byte >= ' ' and byte != 0x7f and byte != '\\')
    and path.split('/').all(part => part != "" and not is_dot_segment(part))
}

// The server refuses "..;a" and "a;.." in an address too, since some proxies read them as "..".
fn is_dot_segment(part: Str) -> Bool { part.split(';').any(piece => piece is "." | "..") }

fn is_sha256(text: Str) -> Bool {
  text.size == 64 and text.bytes.all(byte => byte is '0'..='9' | 'a'..='f')
}

// Files are kept in the order of their paths, so that no answer depends on the uploader's order.
pub fn Manifest.of(entries: [Entry]) -> Manifest {
  claim if succeeds {
    every entry in entries {
      result.files.get(entry.path) is some(file) and file.is_as_listed(entry)
    }
  }

  claim if succeeds { result.files.size == entries.size }

  error.check(1 <= entries.size <= max_files, "a release has 1 to 50,000 files", code: "file_count")

  var files = Map<Text, File>()
  sorted = entries.sorted_by(entry => entry.path[..])
  for at, entry in sorted {
    invariant files.size == at
    invariant every done in sorted[..at] {
      files.get(done.path) is some(file) and file.is_as_listed(done)
    }

    error.check(not files.has(entry.path), "a path is listed twice", code: "duplicate_path")
    files[entry.path] = File { sha256: entry.sha256, topics: Set.of(entry.topics).keys() }
  }

  Manifest { files }
}

spec fn File.is_as_listed(self, entry: Entry) -> Bool {
  @sha256 == entry.sha256 and every topic: Topic { @topics.has(topic) == entry.topics.has(topic) }
}

pub fn Manifest.has(self, path: Str) -> Bool { @files.has(path) }

pub fn Manifest.entries(self) -> List<Entry> {
  @files.map((path, file) => Entry { path, sha256: file.sha256, topics: file.topics })
}

pub fn Manifest.defines(self, path: Str, topic: Topic) -> Bool {
  @files.get(path) is some(file) and file.topics.has(topic)
}

pub spec fn Manifest.has_topic(self, topic: Topic) -> Bool {
  any _, file in @files { file.topics.has(topic) }
}

// The files that define a topic, in the order of their paths.
pub fn Manifest.definers(self, topic: Topic) -> List<Text> {
  claim every path in result { @defines(path, topic) }
  claim result.is_empty() == not @has_topic(topic)

  var paths = List<Text>()
  for path, file in @files {
    if file.topics.has(topic) { paths.push(path) }
  }

  paths
}

// A folder's address stands for its index.html, as on a static site.
pub fn path_of(address: Str) -> Text {
  if address == "" or address.ends_with("/") { "{address}index.html" } else { address }
}
