import ./samples { prose }

test "markup, the theme, case and punctuation make no difference" {
  page = """
    <!doctype html><script>var a = b + c</script><nav><nav>up</nav> home next</nav>
    <h1>Solve</h1><p>a <b>linear</b>&nbsp; system, quickly.<footer>built with a tool</footer>
    """
  plain = Fingerprint.of("solve a linear system quickly")
  expect plain.passages.size == 3 and Fingerprint.of(page) == plain
}

test "a part of a text has the whole's passages, as far as the whole's sample goes" {
  (whole, part) =
    (Fingerprint.of(prose("a", 500) + prose("b", 500)), Fingerprint.of(prose("a", 500)))
  known = part.passages.filter(hash => hash <= whole.ceiling())
  expect known.size > 40 and known.all(hash => whole.passages.has(hash))
  expect not Fingerprint.of(prose("c", 500)).passages.any(hash => whole.passages.has(hash))
}

test "any bytes give a small sorted sample" (bytes: List<u8>, is_markup: Bool) {
  sample = Fingerprint.of(concat([if is_markup { "<" } else { "" }, bytes]))
  expect sample.passages.size <= max_passages and sample.passages.is_sorted()
}

expect Fingerprint.of(each("", "two words", "a picture\u{0} with some words")).passages == []

test "text is compared in a file's first 4 MiB, and no further" {
  words = "one two three"
  padding = " ".repeat((4 << 20) - words.size)
  expect Fingerprint.of(padding + words + " four") == Fingerprint.of(words)
}

test "two files are alike by the share of their passages that both have" {
  (a, half) = (Fingerprint.of(prose("a", 102)), Fingerprint.of(prose("a", 52)))
  expect a.thousandths_alike(a) == 1_000
  expect a.thousandths_alike(half) == 500 and half.thousandths_alike(a) == 500
  expect a.thousandths_alike(each(Fingerprint.of(prose("b", 500)), Fingerprint {})) == 0
}
