# Notes

## Open questions about the spec
- **Does a correction of a whole page beat a requested topic?** The spec says both that a topic
  leads to the file that defines it and that a correction beats an inferred link. A topic's file is
  declared by the upload and not inferred, so here it wins over a correction of the whole page.
  To overrule it, a maintainer corrects that topic.
- **Does a correction hold on the way back?** One page can have several true sources, as after a
  merge. So a correction from A to B always decides requests from A to B. From B to A it overrules
  doubtful and missing links, and leaves sure ones alone. The way back can have its own correction.
- **Who publishes?** Maintainers have to see what an upload would strand before it does, so an
  upload is a draft until a maintainer publishes it.
- **Can a release be withdrawn?** "Always returns that release's exact bytes" is taken to mean no.

## Rules that must always hold
1. An address that names a release always gives me the exact bytes that were uploaded for it.
2. I never see half a release: every file of a published release is there.
3. If I ask for a topic, I'm led to a file that defines it, unless a maintainer has said otherwise.
4. A maintainer's correction always beats an inferred link, whatever is uploaded later.
5. I'm never sent to a file that the release doesn't have.
6. A file that hasn't changed is stored once.
7. Only volunteers upload, and only maintainers publish and correct.

## Other rules that a user would notice
- A server holds one library.
- A release's name is a version, such as 1.10.2, v2.0, 2.0rc1 or 2.0-beta.2. Releases are ordered by
  version, and may be uploaded in any order. 1.2 and 1.2.0 can't both be published.
- The latest release is the newest that isn't a dev, alpha, beta or rc, if there is one.
- An address that ends in a slash stands for that folder's index.html.
- A path or a topic has at most 1,024 bytes. A path has no backslash, no control character and no
  empty, `.` or `..` part.
- Anyone may join, but can only read until a maintainer gives them a role. Only the owner can demote
  a maintainer.
- A volunteer has at most 100 drafts, and no quota of bytes. Bytes are never deleted, even if only a
  discarded draft listed them.
- A volunteer can't replace or discard a draft if a correction needs a file that would go. If a
  maintainer does, those corrections go too.
- A draft can be corrected at once, but previewed and published only when it has all of its files.
- If two neighboring drafts are published at once, one may get 409 `new_neighbor`, and is sent again.
- A page keeps its path unless nothing of it is left there and at least half is in another file. A
  link is sure if it has the same bytes or half of the topics or text, and for a move, no close rival.
  A file with no topics or text of its own, such as a picture, surely keeps its path.
- Text is compared without scripts, navigation or what most pages share, and only in a file's first
  4 MiB.
- A page that goes missing and later comes back at the same path is a doubtful counterpart, unless a
  maintainer said that it was gone.
- A topic that the release doesn't define falls back to the page's counterpart. If several files
  define it, the page's counterpart is preferred, then its old path, and then the first by path.
- A correction may skip releases. It says nothing about those in between, and holds for every request
  that passes through its page to its release. If two apply, the one that's met first wins.
- A visit is a request for a published file or for its counterpart. Visits are saved every 5 seconds,
  so the reports lag by that much, and a crash loses the last few.
- A draft strands an address that reaches the previous release but wouldn't reach the draft, or that
  reaches the latest release and no longer would. Topics aren't considered.
