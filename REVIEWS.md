# Reviews

## 2027-01-09, of 271219f

All of this was tried on the built server. Below, `words(x, n)` is the text `xw0 xw1 …`, of n words,
and no file has topics unless that's said.

**Tried, and found nothing:** odd paths, topics, series and ranges; strangers and each role on the
members' routes; repeated and simultaneous publishing; kills and restarts; data files cut short, which
the server refuses; 64 MiB files; and 50,000 similar pages between two neighbors, published in 23
seconds. About 2,400 random histories with corrections gave the same answers in any order of
publishing, their histories agreed with `/counterpart`, and each series led to its newest release.
No browser was used.

### Bugs, worst first

**1. A page that's merged, word for word, into a long one is said to be removed.**
- Input: 1.0.0 has tips.html, `words(p6, 300)`, and guide.html, `words(g6, 10000)`. 2.0.0 has only
  guide.html, which is its old text, a space, and all of tips.html. Ask for `/docs/latest/tips.html`.
- Right: a redirect to `/docs/2.0.0/guide.html`. SPEC.md follows pages through merges, and by
  NOTES.md, shared text links two pages if it's a quarter of the page. Here it's the whole page.
- Seen: 410, `removed`, with `doubtful` false. A browser reads "It was removed in 2.0.0."
- It depends on the words. Of 20 such pages, none was lost in a guide of 5,000 words, 4 in one of
  10,000, and 12 in one of 20,000. When 30 pages of 300 words became one, 4 were lost, and of 60, 38.
  The doubtful report lists none of those. The way back from a split has it too: split the 30 again,
  and `/counterpart` says that p6.html is `not_yet_added` in the release that has all of its text.

**2. A renamed page in Chinese is said to be removed if one character changes.**
- Input: 1.0.0 has fit.html, with `<h1>拟合</h1>` and five `<p>`s. Paragraph i, from 0, is the 100
  characters from U+4E00 + 100i on, and `。`. 2.0.0 has only regress.html, which is the same but that
  its third paragraph begins with `新`. Ask for `/docs/latest/fit.html`.
- Right: a redirect to `/docs/2.0.0/regress.html`, by the same rule. Over 99% of the text is shared,
  and nothing limits the rule to languages that put spaces between words.
- Seen: 410, `removed`, with `doubtful` false.

**3. Correcting one page strands another's address, even if the correction is a draft's.**
- Input: 1.0.0 has fit.html and faq.html, 2.0.0rc1 has only a fit.html, and 2.0.0 has regress.html and
  help.html. No two share text. Correct 2.0.0's regress.html to 1.0.0's fit.html, and 2.0.0rc1's
  fit.html to no counterpart in both 1.0.0 and 2.0.0. Publish 1.0.1, with 1.0.0's files.
  `/docs/latest/fit.html` rightly redirects to `/docs/2.0.0/regress.html`. Now upload a draft 3.0.0,
  with 2.0.0's files, and correct its help.html to 1.0.1's faq.html.
- Right: the same redirect. That correction says nothing of fit.html, and its draft isn't published.
- Seen: 410, `removed`, and the draft's stranded report is empty.
- Correcting 1.0.1's faq.html to 2.0.0's help.html, while 1.0.1 is a draft, does it too. Then a patch
  with the same files strands the address, though no corrections disagree, against rule 13. The report
  does warn of that one. NOTES.md's words "that no correction names" describe this, but rule 13 has no
  such exception.

**4. A browser is told that nothing is published, when releases are.**
- Input: publish 1.0.0 and 2.0.0, each with index.html. Ask for `/go/latest/index.html` with
  `Accept: text/html`. It's a likely guess, since `/docs/latest` and `/history/latest` both work.
- Right: a 404 page that says what wasn't found.
- Seen: 404, "You asked for /go/latest/index.html, but nothing is published yet."

### For the owner to decide

Each of these was seen, and could hurt a reader, but may be meant. NOTES.md names most of them.

- **A release named `1.2` ends that series' address for good.** With 1.2.1 published,
  `/docs/1.2/fit.html` redirects there. Publish a `1.2` without that page, and it's 404, though the
  stranded report was empty. `/docs/1.2/` is then cached for a year. README.md's own example names its
  releases `1.0` and `2.0`. Should such names be refused?
- **A long sidebar in a `<div>` can give a sure link to the wrong page.** NOTES.md says only that a
  rename is missed, and it is. But take pages of 60 words under a sidebar of 10,000, and put in a new
  ch2.html, so that the old one becomes ch3.html. 1.0.0's ch2.html then leads to the new, unrelated
  page, with `doubtful` false, and the doubtful report is empty.
- **A renamed page can lead to its own source text.** Rename fit.html and `_sources/fit.rst.txt`
  together, as Sphinx does, with a new title and no topics. `/docs/latest/fit.html` sends a browser to
  `_sources/regress.rst.txt`, and not to regress.html. The doubtful report does list it.
- **A topic can lead, as sure, to a page that only shares its name.** sin.html and cos.html both define
  `usage`, and sin.html is removed. Its `?topic=usage` gives cos.html, with `doubtful` false.
- **Neither report warns of a lost topic,** even one that readers ask for. Nor does the doubtful report
  list an unrelated page at a path that was missing for a release, where old addresses then lead.
- **A patch with the same files can strand an address if corrections disagree.** NOTES.md's example
  goes from a redirect to a 404, as it says.
- **`/docs/latest` and a series drop the query,** so `/docs/latest/search.html?q=fit` loses its search.
  And `/docs/latest`, `/docs/1.2` and a folder's address are 404 without their last slash.
