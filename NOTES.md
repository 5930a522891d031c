# Notes

## Rules that must always hold
1. An address that names a release always gives me the exact bytes that were uploaded for it,
   however slowly I read them, and in a browser too. Nothing that's published is withdrawn.
2. I never see half a release, and I'm never sent to a file that the release doesn't have.
3. A file that hasn't changed is stored once.
4. Only volunteers upload, and only maintainers publish and correct. An upload is a draft until a
   maintainer publishes it, and is published as it was drafted.
5. If I ask for a topic, I'm led to a file that defines it, even past a correction of the whole
   page. Only a correction of that topic overrules its file. It holds until the page that was chosen
   defines the topic, even if a later release defines it in another file.
6. A maintainer's correction of a page or a topic beats an inferred link, whatever is uploaded
   later, and under `/docs/latest` and a series too. One from A to B always decides requests from A
   to B. From B to A, which can have its own correction, it overrules doubtful and missing links and
   leaves sure ones alone, and a topic's never leads back away from the files that define it.
7. A patch costs me nothing. A release in which a corrected page stays at its path, without doubt,
   never hands that address back to an inferred link. One with the same files as the release before
   it strands no address, unless corrections disagree about it (below).
8. No answer depends on the order in which releases were published.
9. The history and the pages for browsers never disagree with `/counterpart`, link only to files
   that are published, and give away nothing of a draft. No corrections make the history fail.
10. No path, topic or address can act as markup or script on those pages.
11. No cache may give a browser's reply to another kind of request, or the other way around.
12. Scripts on any site may read published files, the history, `/counterpart`, the list of releases
    and their manifests, but none of the members' routes.
13. A series always answers about its newest published release, and never about a draft. No cache
    keeps me on the old one once a newer patch is published.
14. If a draft would strand a popular address under a series, its report lists that path.
15. A page has a counterpart if its own text, which no other page had, is 50 words or more and
    stands unchanged in one file of the neighboring release, however long either file is. README.md
    has the limits of this rule and the next.
16. Moving other pages to new folders, unchanged, never gives a removed page a counterpart.

## Other rules that a user would notice

### Releases, `latest` and series
- Two spellings of one version, such as 1.2 and 1.2.0, can't both be published.
- `/docs/latest/PATH` starts from the last release that has the path and was the latest in its turn,
  by version. If there's none, it starts from the last earlier prerelease that has it. If that leads
  nowhere, and is a patch with the same files that no correction names, it tries the one before.
- With a topic, that address, a series and `/history/latest` choose in the same way among the pages
  at the path that define it, if any do. But they start as they would with no topic if a correction
  decides that page's answer for the topic. One that a topic's file overrules decides nothing. So if
  the newest release doesn't define the topic, a correction of the whole page that was shown last
  beats an earlier one of the topic, which still decides under `/go`. Correcting the topic from that
  last page overrules it.
- A series is one or two numbers with no `v`. A number that a release's name leaves out counts as 0.
- A series is understood only in `/docs/SERIES/PATH`, and as the `to` of `/counterpart`, `/go` and
  `/history`. `latest` works in the same places, and in `/history/latest`. A release that's named
  like a series comes first even for a path that it lacks, since rule 1 outranks rule 13.
- `/docs/SERIES/PATH` starts where `/docs/latest/PATH` would if only that series were published. But
  whether a page leads nowhere is judged by its real answer, with every correction, for rule 7.

### Addresses and uploads
- Under `/docs`, `/go`, `/counterpart` and `/history`, every reply but a file's is `no-cache`, even
  a 404, since the next release can change it.
- An address that ends in a slash stands for that folder's index.html.
- A request for one range of a file gets that range, but HTML, JavaScript, SVG and XML come whole.
- A path or a topic has at most 1,024 bytes. A path has no backslash, no control character and no
  empty, `.` or `..` part.
- Anyone may join, but can only read until a maintainer gives them a role. Only the owner can demote
  a maintainer.
- A volunteer has at most 100 drafts, and no quota of bytes. Bytes are never deleted, even if only a
  discarded draft listed them.
- A volunteer can't replace or discard a draft if a correction needs a file that would go. If a
  maintainer does, those corrections go too.
- A draft can be corrected at once, but previewed and published only when it has all of its files.
- If two neighboring drafts are published at once, one may get 409 `new_neighbor`, and is sent
  again.

### Inferred links
- A page keeps its path unless nothing of it is left there and at least half is in another file,
  which didn't have that before, or unless its own text says otherwise (below).
- A link is sure if it has the same bytes or half of the topics or text, and for a move, no close
  rival. A file with no topics and no uncommon text, such as a picture, is sure of a path that it
  keeps.
- The text and topics that a file already had, at its path or as a page that has moved there, are no
  reason for another page's link. A moved file was the page that's most like it, of those that have
  its bytes, or half of whose topics, text or own text it has. If it has gained half of what set
  another page apart from that one, it's a merge, and all that it has of that page counts.
- A page that moves onto a removed page's very path has reused that path, so rule 16 doesn't apply.
  The removed page's doubtful link stands until it's corrected, and `/docs/latest/PATH` leads to the
  page that's there now, whatever the correction says.
- Shared text links two pages if it's a quarter of the page, or half of its counterpart.
- Text is compared without scripts, navigation or what most pages share. Navigation is what's in
  `<nav>`, `<header>`, `<footer>` or `<aside>`.
- A file that has half of a page's own text, and 20 words of it, is a doubtful counterpart. Fewer
  will do if the two files are nine tenths alike. Of several such files, the one with most of it
  wins, and then the shortest.
- That file overrules a link to one with less than half of the own text, unless that has half of the
  page's topics. At the page's path, a quarter of the own text is enough to keep it. So is anything
  else that's left there, unless the other file is as like the page, in text and in topics.
- A page that goes missing and later comes back at the same path is a doubtful counterpart, unless a
  maintainer said that it was gone.

### Topics
- A topic that the release doesn't define falls back to the page's counterpart. If several files
  define it, the page's counterpart is preferred, and then those that don't have it from another
  page. A tie goes to its old path, and then to the first by path.
- On the way back, a topic's correction rules out a doubtful link only if no file there defines the
  topic. Nor does it overrule a correction that says that the whole page has no counterpart there.
- In a release on the way, a request follows its topic if that moves. But if other pages had that
  name where it started, it isn't led to a page that already had it, or by that page's corrections.

### Corrections and their copies
- A correction may skip releases. It holds for every request that passes through its page, or a
  copy, to its release. If two apply, the one that's met first wins.
- A correction holds for each copy of the corrected page as if it had been made there too: for
  pages, topics and "no counterpart", in both directions and in both reports. Only the one that was
  made is listed, and withdrawing it ends it for its copies.
- Between a copy of the page that a correction leads to and the corrected page or its copies, in
  either direction, the correction overrules doubtful and missing links, and leaves sure ones alone.
  A topic's does that for requests for the topic, within rule 6. "No counterpart" leads to no page,
  so it has no copies of this kind.
- A copy can rest only on *plain* copies, which sure links have kept at their path, as in a patch,
  and no maintainer has moved. Whether a page keeps its path is decided by links, by corrections as
  they were made, and by the plain copies of those. So a page that a maintainer has moved or removed
  has no copy at its old path, and a settled doubt doesn't end its copies. Other copies decide
  readers' requests, but make no further copies and end none.
- A copy's own correction for the same topic and release comes before one that it takes over. Of
  several that it could take over, the one from the nearest release wins.
- A copy of the page that a correction leads to stands for the nearest such page. It comes after a
  correction from the other side, even one that's met later, and after the copy's own correction.
- A doubtful link doesn't lead to a page that a maintainer has led elsewhere, and no copy then
  overrules it. But if that page only takes the correction over, and is as it was in the release
  before, a copy comes first on the way to an older release, and a sure link from that release is
  left alone.
- A page's copies end at the first release where it's moved, missing or in doubt. So a release
  that's published in the middle can end those beyond it. A draft's page has copies only in its own
  reports.
- A correction doesn't join copies that have passed each other. Say that 1.0's fit is corrected to
  2.0's regress, and that 1.1 and 1.2 have copies of both. The correction joins 1.1's fit to 1.2's
  regress, but not 1.2's fit to 1.1's regress, since that runs against its direction.
- If corrections disagree about a patch, rule 7 gives way: a copy still leaves sure links alone, and
  other corrections still come before it. Say that 1.0's q is p in 2.0rc1, both surely and by a
  correction of p. 2.0rc2's p is a doubtful match, and q is corrected to no counterpart there.
  2.0rc2's p then leads doubtfully to q in 1.0, but nowhere in a patch 1.0.1. The stranded report
  lists the address, and one more correction, to the patch, mends it.

### Browsers
- An Accept header may name `text/html` in any case. One that refuses it with `q=0` is no browser's.
- A page has split if its counterpart is at another path and isn't corrected, and one of the topics
  that its history lists leads to a different file that defines it. A browser that asks `/go`,
  `/docs/latest` or a series for it, with no topic, is sent to that history.
- A browser's 404 for a path that a published release lacks starts from the nearest earlier release
  that has the path, or else the nearest later one. Prereleases count. It never redirects.
- A page's link to a history keeps the topic that was asked for, but not `to`. A history's link for
  a topic has `#TOPIC` after the file's address.

### Visits and reports
- A visit is a request for a published file or for its counterpart. A history isn't one, and nor is
  the 404 for a path that a release lacks. Visits are saved every 5 seconds, so the reports lag by
  that much, and a crash or a failed sync loses the last few.
- The reports list inferred links and whole pages. They leave out a topic that's lost or has several
  files, a page that comes back, and the way back from pages that corrections merged.
- A draft strands an address that reaches the previous release but wouldn't reach the draft, or that
  reaches the latest release and no longer would. Topics aren't considered.
- If a draft strands a visited path only under `/docs/latest` or a series, the report lists it once,
  with the visits to the most popular page at that path. Its release is the first that's stranded of
  `latest`, the draft's two-number series, its one-number series, and any other series, which a
  correction's copies can reach. A draft that's named like a series strands each path that it lacks.
