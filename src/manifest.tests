fn entry(path: Str, topics: List<Topic> = []) -> Entry {
  Entry { path, sha256: "0".repeat(64), topics }
}

expect is_file_path(each("a", "a/b.html", ".buildinfo", "a b/é%20?#.html", "a..b"))

expect not is_file_path(
  each("", "/a", "a/", "a//b", "../a", "a/./b", "a/..", "..;a", "a\\b", "a\nb")
)

expect not is_file_path("a".repeat(1_025))
expect not is_sha256(each("", "0".repeat(63), "A".repeat(64), "g".repeat(64)))

test "files are sorted, and a topic that's listed twice counts once" {
  manifest = Manifest.of([entry("b", ["x", "y", "x"]), entry("a")])
  expect manifest.files.keys() == ["a", "b"]
  expect manifest.files.get("b")?.topics == ["x", "y"]
}

test "an empty list and a repeated path are refused" {
  expect Manifest.of([]) fails error.Error { status: 400, .. }
  expect Manifest.of([entry("a"), entry("a")]) fails error.Error { status: 400, .. }
}

test "a list of more than 50,000 files is refused" {
  entries = List.filled_by(50_001, i => entry("{i}"))
  expect Manifest.of(entries) fails error.Error { status: 400, .. }
}
