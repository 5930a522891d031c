fn key(name: Str) -> Text { parse_or_fail(name).sort_key }

test "releases are ordered by number, and then by stage" {
  names = "0.9 1.0.dev0 1.0a1 1.0.0-beta.2 1.0b10 1.0rc1 1.0 1.0.post1 1.0.1 1.2 v1.10 2 20240101"
  keys = names.words().map(name => key(name))
  for i in 1..keys.size { expect keys[i - 1] < keys[i] }
}

test "numbers are compared as numbers" (a: (u64, u16, u8), b: (u64, u16, u8)) {
  expect (key("{a.0}.{a.1}.{a.2}") < key("{b.0}.{b.1}.{b.2}")) == (a < b)
}

test "any text can be tried as a name" (name: Text) { _ = parse(name) }

expect key(each("1.2.0", "v1.2", "1.02")) == key("1.2")
expect parse(each("", "latest", "v", "1.", "1..2", "1.x", "-1", "1rc1x", "1 ", "1rcé")) is none
expect parse(each("1rc1", "1.dev0"))?.is_prerelease == true
expect parse(each("1", "1.post1"))?.is_prerelease == false

expect parse_series(each("", "latest", "v1", "v1.2", "1.", ".1", "1.2.0", "1rc1", "+1", "1.-2"))
  is none

expect parse_series("1.2")?.has(each("1.2", "1.2.0", "v1.2.1", "1.2.2rc1", "1.2.dev0")) == true
expect parse_series("1.2")?.has(each("1", "1.1.9", "1.20.0", "1.3.dev0", "2.2", "0.1.2")) == false

test "any text can be tried as a series" (name: Text) { _ = parse_series(name) }

test "a series has the versions that begin with its numbers, where a missing one is 0" {
  numbers = ["0", "1", "10", "18446744073709551615"]
  (major, minor) = (each(numbers), each(numbers))
  for first in numbers {
    for rest in ["", ".0", ".0.0", ".0.1", ".1", ".1.0", ".1.10", ".10", ".18446744073709551615"] {
      second = rest.split('.').get(1) else "0"
      for stage in ["", ".dev0", "rc1", ".post1"] {
        name = "{first}{rest}{stage}"
        expect every_version.has(name)
        expect parse_series(major)?.has(name) == (first == major)
        expect parse_series("{major}.{minor}")?.has(name) == (first == major and second == minor)
      }
    }
  }
}

expect series_names(each("1.2", "v1.2.0", "01.02.3.4", "1.2rc1", "1.2.1-beta.2")) == ["1.2", "1"]
expect series_names(each("2", "2.0.1", "2.dev0")) == ["2.0", "2"]
