# Reviews

## 2027-01-09, of 271219f

All of this was tried on the built server. Below, `words(x, n)` is the text `xw0 xw1 …`, of n words,
and no file has topics unless that's said.

**Tried, and found nothing:** odd paths, topics, series and ranges; strangers and each role on the
members' routes; repeated and simultaneous publishing; kills and restarts; data files cut short, which
the server refuses; 64 MiB files; and 50,000 similar pages between two neighbors, published in 23
seconds. About 2,400 random histories with corrections gave the same answers in any order of
publishing, their histories agreed with `/counterpart`, and each series led to its newest release.
No browser was used.

### Bugs, worst first

**1. A page that's merged, word for word, into a long one is said to be removed.**
- Input: 1.0.0 has tips.html, `words(p6, 300)`, and guide.html, `words(g6, 10000)`. 2.0.0 has only
  guide.html, which is its old text, a space, and all of tips.html. Ask for `/docs/latest/tips.html`.
- Right: a redirect to `/docs/2.0.0/guide.html`. SPEC.md follows pages through merges, and by
  NOTES.md, shared text links two pages if it's a quarter of the page. Here it's the whole page.
- Seen: 410, `removed`, with `doubtful` false. A browser reads "It was removed in 2.0.0."
- It depends on the words. Of 20 such pages, none was lost in a guide of 5,000 words, 4 in one of
  10,000, and 12 in one of 20,000. When 30 pages of 300 words became one, 4 were lost, and of 60, 38.
  The doubtful report lists none of those. The way back from a split has it too: split the 30 again,
  and `/counterpart` says that p6.html is `not_yet_added` in the release that has all of its text.

**2. A renamed page in Chinese is said to be removed if one character changes.**
- Input: 1.0.0 has fit.html, with `<h1>拟合</h1>` and five `<p>`s. Paragraph i, from 0, is the 100
  characters from U+4E00 + 100i on, and `。`. 2.0.0 has only regress.html, which is the same but that
  its third paragraph begins with `新`. Ask for `/docs/latest/fit.html`.
- Right: a redirect to `/docs/2.0.0/regress.html`, by the same rule. Over 99% of the text is shared,
  and nothing limits the rule to languages that put spaces between words.
- Seen: 410, `removed`, with `doubtful` false.

**3. Correcting one page strands another's address, even if the correction is a draft's.**
- Input: 1.0.0 has fit.html and faq.html, 2.0.0rc1 has only a fit.html, and 2.0.0 has regress.html and
  help.html. No two share text. Correct 2.0.0's regress.html to 1.0.0's fit.html, and 2.0.0rc1's
  fit.html to no counterpart in both 1.0.0 and 2.0.0. Publish 1.0.1, with 1.0.0's files.
  `/docs/latest/fit.html` rightly redirects to `/docs/2.0.0/regress.html`. Now upload a draft 3.0.0,
  with 2.0.0's files, and correct its help.html to 1.0.1's faq.html.
- Right: the same redirect. That correction says nothing of fit.html, and its draft isn't published.
- Seen: 410, `removed`, and the draft's stranded report is empty.
- Correcting 1.0.1's faq.html to 2.0.0's help.html, while 1.0.1 is a draft, does it too. Then a patch
  with the same files strands the address, though no corrections disagree, against rule 13. The report
  does warn of that one. NOTES.md's words "that no correction names" describe this, but rule 13 has no
  such exception.

**4. A browser is told that nothing is published, when releases are.**
- Input: publish 1.0.0 and 2.0.0, each with index.html. Ask for `/go/latest/index.html` with
  `Accept: text/html`. It's a likely guess, since `/docs/latest` and `/history/latest` both work.
- Right: a 404 page that says what wasn't found.
- Seen: 404, "You asked for /go/latest/index.html, but nothing is published yet."

### For the owner to decide

Each of these was seen, and could hurt a reader, but may be meant. NOTES.md names most of them.

- **A release named `1.2` ends that series' address for good.** With 1.2.1 published,
  `/docs/1.2/fit.html` redirects there. Publish a `1.2` without that page, and it's 404, though the
  stranded report was empty. `/docs/1.2/` is then cached for a year. README.md's own example names its
  releases `1.0` and `2.0`. Should such names be refused?
- **A long sidebar in a `<div>` can give a sure link to the wrong page.** NOTES.md says only that a
  rename is missed, and it is. But take pages of 60 words under a sidebar of 10,000, and put in a new
  ch2.html, so that the old one becomes ch3.html. 1.0.0's ch2.html then leads to the new, unrelated
  page, with `doubtful` false, and the doubtful report is empty.
- **A renamed page can lead to its own source text.** Rename fit.html and `_sources/fit.rst.txt`
  together, as Sphinx does, with a new title and no topics. `/docs/latest/fit.html` sends a browser to
  `_sources/regress.rst.txt`, and not to regress.html. The doubtful report does list it.
- **A topic can lead, as sure, to a page that only shares its name.** sin.html and cos.html both define
  `usage`, and sin.html is removed. Its `?topic=usage` gives cos.html, with `doubtful` false.
- **Neither report warns of a lost topic,** even one that readers ask for. Nor does the doubtful report
  list an unrelated page at a path that was missing for a release, where old addresses then lead.
- **A patch with the same files can strand an address if corrections disagree.** NOTES.md's example
  goes from a redirect to a 404, as it says.
- **`/docs/latest` and a series drop the query,** so `/docs/latest/search.html?q=fit` loses its search.
  And `/docs/latest`, `/docs/1.2` and a folder's address are 404 without their last slash.

## 2027-01-09, a second review, of f1c958a

The code is the same as above, and those bugs aren't repeated here. All of this was tried on the built
server, with `words(x, n)` as above. The real pages are Rust 1.95's documentation, with no topics.

**Tried, and found nothing:** 50,000 real files, of 612 MiB, read back after a kill; data from the
build at bdee92e, upgraded; a second server on the same folder, and a flipped bit, which are refused;
a linked data folder; repeats under an idempotency key; a page with 1.9 million topics; and a report
on 10,000 addresses through 150 releases, in 3 seconds. In 1,500 random histories, both reports on a
draft matched what publishing it then did. A draft changed readers' answers only as in bug 5 below, or
bug 3 above. No browser was used.

### Bugs, worst first

**1. A removed page leads, as sure, to another page that has only moved, and no report says so.**
- Input: 1.0.0 has sin.html, `words(t, 70) words(sin, 30)`, which defines `sin`, and cos.html,
  `words(t, 70) words(cos, 30)`, which defines `cos`. Visit sin.html. 2.0.0 has only trig/cos.html,
  with cos.html's bytes and topic. Ask for `/docs/latest/sin.html`.
- Right: 410, and the draft's stranded report lists sin.html. trig/cos.html is the old cos.html, byte
  for byte, and has taken nothing from sin.html. That's the answer if cos.html stays where it was.
- Seen: a redirect to `/docs/2.0.0/trig/cos.html`, with `doubtful` false. Both reports are empty.
- With real pages: remove error_codes/E0438.html and move its folder, and it surely leads to
  E0437.html. Of 150 pages removed from std/, all were `removed`. When the folder moved too, 31 got a
  sure link to another page, and 78 a doubtful one.

**2. Under `/docs/latest` or a series, a topic that was split off leads to the wrong file, even after
a correction.**
- Input: 1.0.0 has sin.html, `words(sin, 60)`, and cos.html, `words(cos, 60)`. Each defines `usage`
  and its own name. In 2.0.0 they have the same bytes, but sin.html's `usage` has moved to a new
  sin-usage.html, `words(use, 40)`. Ask for `/docs/latest/sin.html?topic=usage`. Then correct that
  topic from 1.0.0's sin.html to 2.0.0's sin-usage.html, and ask again.
- Right: `/docs/2.0.0/sin-usage.html` both times, as `/go/1.0.0/sin.html?topic=usage` gives. NOTES.md
  prefers a file that doesn't have the topic from another page, and a correction always beats a guess.
- Seen: `/docs/2.0.0/cos.html` both times, and the doubtful report is empty. A reverse correction
  doesn't help, and one from 2.0.0's sin.html to 2.0.0 is refused, so nothing mends the address.
- `/docs/1.2/…` does the same with 1.2.0 and 1.2.1. The correction of a renamed topic is ignored too,
  if its old page is still there. README.md says that these addresses start from the page that they
  showed last, but not that this loses the topic's past and its corrections.

**3. A page that's renamed with all of its text is said to be removed, if it shares a long section
with a few dozen others.**
- Input: 1.0.0 has c0.html to c29.html, each `<p>words(cI, 60) words(base, 5000)`, like classes that
  list their inherited methods. It also has p0.html to p199.html, each `<p>words(pI, 60)`. In 2.0.0,
  c0.html is d0.html, with a newline added. Ask for `/docs/latest/c0.html`.
- Right: a redirect to `/docs/2.0.0/d0.html`. Every word is the same, and 60 are on no other page.
  NOTES.md excuses a sidebar and what most pages share, but this is body text, on 30 pages of 230.
- Seen: 410, `removed`, with `doubtful` false, and the doubtful report is empty. When all 30 were
  renamed, 24 were lost. In std/, renaming char/struct.ToUppercase.html in that way loses it too.

**4. A moved file with the same bytes is said to be removed, if 20 others have those bytes too.**
- Input: 1.0.0 has m0/logo.png to m20/logo.png, all the same picture. 2.0.0 has them all under api/.
  Ask for `/counterpart/1.0.0/m7/logo.png`.
- Right: `found`, at a file with those bytes, as it is with one copy fewer. NOTES.md links files that
  have the same bytes, and gives no such limit.
- Seen: `removed`, with `doubtful` false. Moving the 50,000 real files, unchanged, lost 78.

**5. A correction to a draft that can never be published changes what readers get.**
- Input: upload a draft v2.0.0 with regress.html, and leave it. Publish 1.0.0 with fit.html, and 1.5.0
  and 2.0.0 with that regress.html, which shares no text with it. Correct 2.0.0's regress.html to no
  counterpart in 1.0.0. `/go/1.0.0/fit.html?to=1.5.0` is 410. Now correct 1.0.0's fit.html to the
  draft's regress.html.
- Right: still 410. By NOTES.md, a draft's page has copies only in its own reports.
- Seen: regress.html in 1.5.0, `corrected` and not doubtful, until the draft is discarded. It's rare,
  since it takes a draft that's another spelling of a published version.

### For the owner to decide

- **A misspelled `topic` makes a correction of the whole page.** `PUT /corrections/…&topics=norm` with
  `{"path":null}` gets 204, replaces the page's own correction, and makes the page 410. A `DELETE`
  with that slip withdraws the page's. An unknown name in a body is refused. Should these be too?
- **Scripts can't fetch through `/docs/latest` or `/go`.** Their replies have no CORS header, though
  `/docs/2/…` and the file itself do. Rule 18 doesn't list them, but a version switcher would be likely
  to load `/docs/latest/switcher.json`, and every sandboxed page counts as another site.
- **A redirect stub ends its address under `/docs/latest` when it's dropped.** 2.0.0 renames fit.html
  to regress.html and leaves a "this page has moved" stub, which 3.0.0 drops. `/docs/latest/fit.html`
  is then 410, though `/go/1.0.0/fit.html` works, and correcting 1.0.0's page doesn't help. The
  stranded report does list it.
- **One release that lacks a page hides its rename.** 1.0.0's fit.html is 2.0.0's regress.html, with
  the same bytes and topics. Publish a 2.0.0rc1 with neither, and `/docs/latest/fit.html` becomes 410.
- **The stranded report doesn't guard a series.** 1.2.0 and 2.0.0 have tips.html, and 1.2.1rc1 doesn't.
  A draft 1.2.1 without it has an empty report, and publishing it makes `/docs/1.2/tips.html` 410. The
  ticket did say that the reports don't change.
- **A topic that's corrected to no counterpart stays gone,** even when its own page defines it again
  in a later release. There's no chosen page, so NOTES.md's end to a topic's correction never comes.
- **Some files that browsers could show are handled badly.** `.xhtml` and `.svgz` are sent as
  `application/octet-stream`. A renamed page is said to be removed if it's in UTF-16, or if its text
  follows `<div><aside>menu</div>`, where a browser would close the `<aside>`.
