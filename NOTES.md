# Notes

## Open questions about the spec
- **Which pages?** The spec says "text pages". They're taken to be Markdown files.
- **May a page take an address that another page leaves?** It may, so that a new `index.md` can
  replace the old one. That address then gets no redirect, since one would hide a live page.
- **Do pictures get redirects?** No, since every redirect has to reach a page.

## Rules that must always hold
1. Every link that worked before reaches the same page and heading afterward.
2. Text outside link targets, including code samples, stays byte for byte the same.
3. Every redirect reaches a live page in one hop, and no old address is forgotten.
4. Each picture ends up beside its only user, or in the nearest folder that its users share.
5. No file is lost or overwritten, even if the command is stopped halfway.
6. A preview changes nothing, and shows just what applying would do.
