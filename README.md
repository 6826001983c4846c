# ruled

Packs black-and-white technical drawings without loss. It traces thin runs of ink, fits lines and arcs to them, and groups evenly spaced lines into hatches. Then it redraws those in integers, and range-codes the real pixels with the redrawing and their neighbors as context: first the pixels along each stroke's edges and at its ends, and then the outlines of whatever the redrawing still has wrong. A sheet is divided into bands, so that all cores can work on it.

Build it with `stet build -o ruled`. It reads PBM pictures, raw or plain, and TIFF files with all their pages.

    python3 test/sheet.py scanned 1 > sheet.pbm      # a made-up patent sheet to try
    ./ruled pack sheet.pbm sheet.rdc
    ./ruled unpack sheet.rdc restored.pbm
    ./ruled redraw sheet.rdc strokes.pbm             # just the strokes that were kept
    ./ruled pack --no-strokes sheet.pbm - | wc -c    # - is standard input or output

    ./ruled pack case.tif case.rdc
    ./ruled pack --append sheet.pbm case.rdc         # add a sheet, or all of a TIFF
    ./ruled info case.rdc                            # a line for each page: 2 2480 3508 11811/100 118 cm
    ./ruled unpack case.rdc restored.tif             # for another name, add --tiff
    ./ruled unpack --page 2 case.rdc second.pbm      # without decoding the others

It exits with 1 if its input isn't a valid drawing or packed file, or would need too much memory, or if a TIFF that it writes would pass 4 GB. It exits with 2 for a wrong command line, a page that isn't there, a PBM of several pages, or a file that it can't read or write. A drawing in the first format that's over 2 million pixels wide may need a larger `STET_MEMORY` than it will use, as in `STET_MEMORY=64G`.

If standard error leads to an ordinary file that's the command's input, or the case that it appends to, it exits with 2, prints nothing and changes nothing. That goes for links and standard input too. **It can't know about any other file, or any at all on a wrong command line,** so a message may still land in one of those, and spoil it.

## TIFF files

`pack` knows a TIFF by its first bytes. It reads either byte order, and pages of one bit a pixel: in any number of strips, in either fill order, with zero as white or black, and uncompressed, PackBits or Group 4. One bad page refuses the whole file. The message names the page, and says "unsupported" (gray, color, tiles, other compressions, child directories or BigTIFF), "damaged" or "memory". A page has a child directory if it has tag 330, which can lead to another picture, so it's refused even if that's only a thumbnail.

A TIFF that's followed by another drawing is refused too, as having "more after" its last page. Since a TIFF may have unused bytes, `pack` looks in just one place: past the last byte that the pages' directories, strips and tag values use, and past any zero bytes and whitespace. It refuses the file if what's left begins with a TIFF's or BigTIFF's four bytes, or with `P1` or `P4` and whitespace. **Any other ending is dropped without warning, even if a drawing comes later in it,** as when the first TIFF ends with unused text or with an Exif directory.

Each page keeps its pixels, its orientation and its resolution. **All other tags are dropped,** such as descriptions, dates and page names. The orientation never turns the pixels. The resolution is two exact fractions and a unit, which is inches if it isn't given. If either fraction is missing or has a zero, the page has none.

`unpack` and `redraw` write a TIFF if given `--tiff`, or if the output's name ends in .tif or .tiff, in capitals or not. That works for any packed file. It's little-endian Group 4, with zero as white and one strip a page. Otherwise they write a PBM, which holds one page. `info` lists each page's number, width and height, and any resolution across and down, with `inch`, `cm` or `none`.

## Adding to a case

`pack --append DRAWING PACKED` puts the drawing's pages after those that PACKED has, in whatever format. The old pages are copied as they are, with their strokes, resolution and orientation, so `--no-strokes` only affects the new ones. A page that's already there is added again, and a PBM's page has no resolution.

If PACKED doesn't exist, it's written just as without `--append`. If it isn't a packed file, or is damaged, the command exits with 1. If it's standard output, or anything else but an ordinary file or a link to one, it exits with 2.

**Run only one append to a file at a time.** There's no lock, so if two overlap, both may succeed and the pages of one be lost. Reading the file meanwhile is safe. An append that's killed, or whose disk fails, leaves all of the new pages or none, so look at `info` before you repeat it.

The result is 27 bytes a page, and 8 more, larger than its packed pages. Adding an A4 sheet to a hundred takes about a fiftieth of the time that packing the hundred does. The file is written afresh, which takes twice its size in memory, and room for a second copy on the disk. Old pages are only decoded if they might need over half of the memory, to see that they'll still unpack. For the A4 sheets below, that's with less than about 256 MB, and **an append can then take most of the time of packing the case.** With `STET_MEMORY=128M`, it has taken 40 to 60%.

## Sizes and speed

These sheets are at 600 dots an inch, and come from test/sheet.py. No real scans have been measured. "Runs" is the best that a fixed code for each color's run lengths could do. The times are on four cores of a shared machine, and include syncing the output.

| Sheet | Runs | No strokes | Packed | To pack | To unpack |
|-|-:|-:|-:|-:|-:|
| A4, clean | 210 KB | 24 KB | 9 KB | 23 ms | 11 ms |
| A4, askew with ragged edges | 279 KB | 72 KB | 49 KB | 32 ms | 14 ms |
| A0, askew with ragged edges | | 699 KB | 589 KB | 0.4 s | 0.15 s |
| A0, blank | | 23 bytes | 23 bytes | 7 ms | 0.02 s |

Packing the A0 sheet takes about 50 MB of memory, and unpacking it 18 MB. A plain PBM, or one from a pipe, is also held whole while it's read.

A TIFF packs to what its pages do as PBMs, plus 27 bytes a page and 8 more. A hundred A4 sheets take about as long each way as they do separately, and sheets that are all noise or fine hatching take up to 1.8 times as long. Pages are worked on one at a time. Besides one page, memory holds the input, the output, and a few hundred bytes for each page. A TIFF that's being written is only held up to an eighth of the memory, and its pages beyond that take twice as long.

Drawings are written in the third format. On a mixed load it takes about twice as long as the second to pack and to unpack, and its files are 3.6% smaller. Files in the first and second formats still unpack. `python3 slow/load.py FOLDER ./ruled` makes that load and times it.

Ruled work gains much more than that. These sheets are A4, from test/families.py and test/fine_work.py, and their sizes are in bytes.

| Sheet | No strokes | Packed | In the second format | In the first |
|-|-:|-:|-:|-:|
| Long one-pixel lines | 13,565 | 831 | 1,866 | 985 |
| Round patches of hatching | 33,093 | 2,359 | 6,601 | 3,249 |
| One-pixel circles | 21,745 | 1,429 | 7,671 | 1,661 |
| Hatching 5.5 pixels apart | 34,069 | 472 | 34,069 | 1,782 |
| Hatching 7.2 pixels apart | 26,589 | 494 | 26,589 | 837 |
| Level and upright rules | 1,517 | 491 | 511 | 512 |
| Ragged dashes | 21,381 | 19,382 | 21,381 | 17,265 |
| Loose stipple | 46,393 | 46,393 | 46,393 | 41,413 |
| Clean lettering | 14,953 | 14,953 | 14,953 | 30,428 |

Hatching is looked for at any angle if its lines are at least 5 pixels apart, measured square to them from middle to middle. That's 0.4 mm at 300 dots an inch. Finer hatching may be taken for a halftone, and get no strokes. In a band of rows that's mostly fine hatching or halftone, a line has to run for 32 pixels somewhere with nothing crossing it but nearly level or upright lines. So squared paper is found, but fine cross-hatching at a slant only in part. Hatching whose pixels repeat exactly, as at 45 degrees, takes a few hundred bytes, which can be two or three times what the first format took.

Run coding is at its best on squared paper and level dashes. These sheets are A4 at 300 dots an inch, from test/against_runs.py.

| Sheet | Runs | Packed |
|-|-:|-:|
| Squares of 12 pixels | 7,561 | 115 |
| Squares of 10 pixels, 0.3 degrees askew | 20,260 | 1,658 |
| Squares of 6 pixels, 0.3 degrees askew | 24,229 | 4,763 |
| Shading for a liquid, with dashes of 36 pixels | 2,036 | 661 |
| The same at exact millimeters | 4,249 | 955 |

**Level dashes under 12 pixels long may take more than run coding does.** So may those with gaps under 5 pixels, or whose rows don't line up again after three or fewer. Dashes that are one pixel thick and under 20 long may only come about level with it.

## What's proved

Each rule is proved of the step that does the job. That the command hands each step the right data and options, and reads and writes the right files, is only tested. No proof covers running out of memory or time. That every pixel comes back is checked on every run, as the next section says.

Sizes
- A packed drawing or page is never larger than the same coder makes with no strokes, provided that coding it each way would finish. It has the chosen strokes exactly when they make it smaller.
- A stroke that was found is chosen exactly when its estimated saving exceeds the price of describing it, after those already chosen. A hatch counts as one stroke, and first loses any lines that wouldn't pay even if every stroke were kept. How good the estimates are, and that the price is what the file really spends, is only tested.
- A packed TIFF is exactly 27 bytes a page, and 8 more, larger than its packed pages. An append's result is at most 40 bytes a page larger than its packed pages. That a page packs to the same bytes as its PBM is only tested.

Pages
- Packing a TIFF makes as many pages as were found in it, with their resolutions and orientations in the same order. That every page is found, and that its pixels stay with its tags, is only tested.
- An append saves just the file's old pages and then all the new ones, in order, each with its resolution and orientation. The proof relies on reading the result back, which is done on every run.
- `--page` picks the page with that number, and refuses just the numbers that the file doesn't have.

Refusals
- A packed file whose checksum is wrong is refused, and is never added to.
- `pack`, with `--append` or without, writes nothing until the memory checks of `unpack` and `redraw` have been run and passed. That those commands then accept the file, given the same memory, is only tested.
- Once the command line has been read, no work is begun and no complaint is made until standard error has passed a check. That the check finds just the input and the case is only tested.

Crashes
- No input can crash the reading of a PBM or a TIFF, and finding and decoding a TIFF's pages always ends. That the right pixels and tags are read, and that the rest of `pack` can't crash, is only tested.
- No file can crash `unpack`, `redraw` or `info`, in any format, even if it's forged and has a right checksum.

## What's checked on every run

Every pixel comes back. `pack` unpacks its own result with the code that `unpack` uses, and stops without writing unless two things hold. The bands have to cover the drawing from top to bottom, and decode to exactly the pixels that are in memory. And the rows that would be written have to have the same CRC-64 as the input's rows, which was taken as they were read.

It's proved that packing returns only a file that has passed this check, and that passing means the first of those two things. The comparison of CRCs is only tested, as is the fact that no drawing fails the check. The check can't see a slip in parsing a PBM's header or a plain one's digits, in choosing which bytes of a file to read, or in writing the output's header, so those are only tested too.

Each page of a TIFF gets the same check, against its rows as they were decoded. The whole file is then read back, and has to have the same packed pages and tags in the same order. Neither check can see a slip in reading or writing the TIFF itself. The result of an append is read back in the same way.

A packed file whose header allows it to need much memory is first tried under a limit, and refused if it goes over. `pack` tries its own file in the same way. A TIFF's page that may need much memory is also packed under a limit. The estimates that pick those files and pages aren't proved.

## What's only tested

- The integer redrawing agrees with plain geometry, and lines, arcs and hatches are found.
- Files are much smaller than run coding makes them, on nine families of sheets, and none of those grows unnoticed (test/sizes.py). Blank paper is skipped quickly (test/largest.py).
- Fourteen sheets of ruled work with other angles, radii and pens are each at most a third larger than in the first format (test/ruled_work.py). Fine hatching is found, and halftones and noise are no larger than in the second (test/fine_work.py).
- Squared paper with lines 6 to 14 pixels apart, level or 0.3 degrees askew, takes at most a quarter of what run coding does, and the two shadings for a liquid at most half. Twenty-eight other shadings are tried too (test/against_runs.py).
- With little memory, `pack` refuses just the drawings that `unpack` or `redraw` would, and they refuse none that takes half of it or less. That's tried on seven shapes of drawing (test/memory.py).
- The time grows about as fast as the drawing does, for seven patterns of rules (test/growth.py).
- TIFFs that libtiff writes are read exactly, and it reads back the same pages, whose Group 4 is the same as its own (test/libtiff.py, which is skipped if libtiff isn't installed).
- A TIFF is refused if a drawing follows it, whichever of its parts comes last, or if a page has a child directory (src/tiff.tests).
- Broken and enormous TIFFs are refused (test/broken_tiffs.py). A hundred sheets take at most twice the processor time that they do separately, and little memory (test/many_pages.py). Nothing is written of a TIFF that would pass 4 GB (slow/four_gigabytes.py).
- Pages of every format keep their pixels, strokes and tags through an append, which refuses pipes and devices, and a result that wouldn't unpack with the same memory (test/append.py). Adding a sheet to a hundred takes under a tenth of the processor time that packing them does (test/many_pages.py).
- Old files still unpack, and are redrawn as they were. Seven files pin each format, with whole sheets, halftones, odd shapes and stray strokes, and one pins a packed TIFF (test/formats.py and src/archive.tests).
- Unpacking uses only integers. A script looks for floating point in the source of each module that it uses (test/integers.py).
- A forged file that describes an enormous picture is refused, and leaves the output as it was (test/forged.py).
- No command writes to its input, or complains into it or into its case, even through a link or a redirection (test/same_file.py). A drawing that's overwritten while it's read is refused, if its size or time shows that.
- A command that fails, or is killed, leaves the old output file or the new one.

## Where things are

| In src/ | |
|-|-|
| main, packing, tiff_packing | The command, and the steps of packing |
| bitmap, pbm, checksums | Pictures |
| tiff, tiff_fields, tiff_strips, tiff_writer, group4, fax_codes | Reading and writing TIFF |
| traces, following, paper, taken, moments, curves, fitting | Finding lines and arcs |
| hatching, lattice, dashes | Grouping lines into families |
| recovery, rounding, trials, savings | Turning those into strokes, and keeping the ones that pay |
| pages, tags, archive, bands, description, numbers, strokes | The file format |
| pieces, strip | Redrawing |
| blocks, edges, tracks, tips | Coding the pixels along strokes and at their ends |
| borders | The same, in the second format |
| outlines, chains, hunches | Coding the rest |
| prediction, votes, tallies, range_coder, wide_coder | Learning chances, and range coding |
| pixels, canvas, shapes | The first format's pixels, and bands of halftone, noise or specks |

The last seven rows of that table define the formats. The code that finds strokes uses floating point, and can change without affecting old files.
