# Notes

## Open questions
- SPEC.md names no file format for drawings. The command reads PBM, raw or plain, and writes raw PBM. Is TIFF wanted too?
- SPEC.md promises every pixel, and not every byte. So a PBM's comments and the spare bits at the end of its rows aren't kept.

## Rules that must always hold
1. Every pixel of my drawing comes back exactly, including specks and lettering that no stroke explains.
2. My file is never larger than the same coder would make it with no strokes at all.
3. A stroke is kept only when its estimated saving exceeds its description.
4. A damaged file is refused. It never turns into a wrong drawing, and never crashes the command.
5. A file that I pack today unpacks the same on any machine, because unpacking uses only integers.
6. A ruled drawing comes out much smaller than run coding makes it, and blank paper takes almost no time.
7. A command that fails leaves my files as they were.
