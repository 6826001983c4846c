# Reviews

## 2027-01-09, at 6b03afa

One bug was found, which only affects size. No valid drawing lost a pixel, and nothing crashed.

### What was tried
- 14,000 random drawings of lines, arcs, hatching, curves and lettering, some ragged, specked or inverted, were packed and unpacked. A quarter were also redrawn, compared with `--no-strokes` and taken through a TIFF.
- Size and time: 1,440 hatches at all angles, 13 patterns at A4 and at A0, sides of up to 2,147,483,647, and 140,000 pages. Five large drawings were tried at the least `STET_MEMORY` that each command accepts.
- 27,000 TIFFs had a bit flipped or were cut short. Those that `pack` took were compared with libtiff, and differed only where libtiff reported an error.
- Appending: a case piped into itself, links, odd names, closed streams, a limit on file size, 300 kills, and 1,500 damaged cases. Not tried: power cuts, a real limit on memory, and a user without permission to write.

### Bug: level dashed shading packs larger than run coding
The input is a sheet of evenly spaced level dashes, which is how patent drawings show a liquid. It's A4 at 300 dots an inch, with 3 mm dashes in rows 2 mm apart. This script writes it:

    import sys
    ink = lambda x, y: (300 <= x < 2200 and 300 <= y < 3200
                        and y % 24 < 2 and (x + y // 24 % 2 * 24) % 48 < 36)
    sys.stdout.buffer.write(b"P4\n2480 3508\n" + b"".join(
        int("".join("01"[ink(x, y)] for x in range(2480)), 2).to_bytes(310, "big")
        for y in range(3508)))

**The right answer** is a file much smaller than 2,036 bytes. That's what run coding takes by README.md's own measure (`run_coded_size` in test/sheet.py), and SPEC.md and rule 6 in NOTES.md both promise much less for a ruled drawing.

**`pack` wrote 4,101 bytes,** which is twice as much, and kept no stroke. With `x % 12 < 4` as the last condition it wrote 7,729, against 2,600 for runs. The same shading drawn at exact millimeters took 4,737 against 4,636 when level, and 7,457 against 10,792 when 0.3 degrees askew. Upright dashes do well. The measure is a hard one: Group 4 takes 17,036 bytes for the first sheet.

### Gaps for the owner to decide
Each of these was seen, with exit code 0 and no warning. The worst come first.

1. **Should a TIFF with another drawing after it be refused?** `cat a.tif b.tif | ruled pack --append - case.rdc` adds only a.tif's pages, and a PBM after a TIFF is dropped too. Two PBMs in a row are refused "so that nothing is silently lost". TIFF allows unused bytes, so this isn't counted as a bug, but neither README.md nor NOTES.md warns of it.
2. **Should appends take a lock?** Eight at once all succeeded, and the case gained four pages. The ticket allows that, and README.md says so.
3. **Should `pack` replace a case when `--append` is forgotten?** `ruled pack sheet.pbm case.rdc` leaves one page, and the rest are gone. NOTES.md says that an output is replaced. `cat a.rdc | ruled redraw - a.rdc` also destroys a packed drawing, as it warns.
4. **Should a strip with more rows than its page be refused?** An uncompressed page with four rows of data and a height of 2 comes back with two. NOTES.md says that the rest is ignored, so a damaged height silently crops a sheet.
5. **Should an append reach a case's other hard links?** After one, a case had ten pages under one name and nine under the other, as NOTES.md says.
6. **Is it enough to check `info` after a killed append?** Of 225 that were killed, 16 had already added their pages, so a script that retries would add them twice. README.md says so.
7. **Is a slow append with little memory acceptable?** With `STET_MEMORY=128M`, adding an A4 sheet to a hundred took 18 to 44% of the time of packing them, where the ticket asks for under a tenth. With 256M it took 2% or less. This is the first open question in NOTES.md.
