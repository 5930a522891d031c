# Notes

## Open questions about the spec
- **Does a correction of a whole page beat a requested topic?** The spec says both that a topic
  leads to the file that defines it and that a correction beats an inferred link. A topic's file is
  declared by the upload and not inferred, so here it wins over a correction of the whole page.
  To overrule it, a maintainer corrects that topic.
- **Does a correction hold on the way back?** One page can have several true sources, as after a
  merge. So a correction from A to B always decides requests from A to B. From B to A it overrules
  doubtful and missing links, and leaves sure ones alone. The way back can have its own correction.
- **Who publishes?** Maintainers have to see what an upload would strand before it does, so an
  upload is a draft until a maintainer publishes it.
- **Can a release be withdrawn?** "Always returns that release's exact bytes" is taken to mean no.

## Rules that must always hold
1. An address that names a release always gives me the exact bytes that were uploaded for it.
2. I never see half a release: every file of a published release is there.
3. If I ask for a topic, I'm led to a file that defines it, unless a maintainer has said otherwise.
4. A maintainer's correction always beats an inferred link, whatever is uploaded later.
5. I'm never sent to a file that the release doesn't have.
6. A file that hasn't changed is stored once.
7. Only volunteers upload, and only maintainers publish and correct.
