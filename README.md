# ruled

Packs black-and-white technical drawings without loss. It traces thin runs of ink, fits lines and arcs to them, and groups evenly spaced lines into hatches. Then it redraws those in integers, and range-codes the real pixels with the redrawing and their neighbors as context: first the pixels along each stroke's borders, and then the outlines of whatever the redrawing still has wrong. A sheet is divided into bands, so that all cores can work on it.

Build it with `stet build -o ruled`. It reads PBM pictures, raw or plain.

    python3 test/sheet.py scanned 1 > sheet.pbm      # a made-up patent sheet to try
    ./ruled pack sheet.pbm sheet.rdc
    ./ruled unpack sheet.rdc restored.pbm
    ./ruled redraw sheet.rdc strokes.pbm             # just the strokes that were kept
    ./ruled pack --no-strokes sheet.pbm - | wc -c    # - is standard input or output

It exits with 1 if its input isn't a valid drawing or packed file, and with 2 for a wrong command line or a file that it can't read or write.

## Sizes and speed

These sheets are at 600 dots an inch, and come from test/sheet.py. No real scans have been measured. "Runs" is the best that a fixed code for each color's run lengths could do. The times are on four cores of a shared machine, and include syncing the output.

| Sheet | Runs | No strokes | Packed | To pack | To unpack |
|-|-:|-:|-:|-:|-:|
| A4, clean | 210 KB | 24 KB | 10 KB | 13 ms | 8 ms |
| A4, askew with ragged edges | 279 KB | 72 KB | 50 KB | 23 ms | 9 ms |
| A0, askew with ragged edges | | 699 KB | 613 KB | 0.19 s | 0.07 s |
| A0, blank | | 23 bytes | 23 bytes | 6 ms | 0.03 s |

Packing the A0 sheet takes 38 MB of memory, and unpacking it 13 MB. A plain PBM, or one from a pipe, is also held whole while it's read.

Files are written in the second format. On a mixed load it packs and unpacks about 20 times as fast as the first, and its files are about 8% larger. Files in the first format still unpack. `python3 slow/load.py FOLDER ./ruled` makes that load and times it.

## What's proved

- A file has the chosen strokes whenever they make it smaller.
- A file is no larger than the same coder makes with no strokes, or else a trial with no strokes was stopped for having already taken more bytes. That such a trial would have ended no smaller is only tested.
- A stroke is chosen only if its estimated saving exceeds its description, and thinning a hatch applies the same rule to each of its lines. How good the estimates are, and that every hatch is thinned, is only tested.
- A file whose checksum is wrong is refused.
- No input can crash the parsing of a PBM that's in memory, or the reading of a packed file's header, strokes and list of bands, short of running out of memory. Reading a raw PBM from a file in parts is only tested.

## What's checked on every run

Every pixel comes back: `pack` decodes its own result and compares it with the drawing, and stops without writing if they differ. It's proved that this check can't be skipped. That it always passes is only tested.

## What's only tested

- A PBM is read with the right pixels, and decoded pixels are written as the right PBM.
- Redrawing and decoding pixels don't crash, even on a forged file with a right checksum.
- The integer redrawing agrees with plain geometry, and lines, arcs and hatches are found.
- Files are much smaller than run coding makes them, and blank paper is skipped quickly.
- A file in each format still unpacks.
- A command that fails, or is killed, leaves the old output file or the new one.

## Where things are

| In src/ | |
|-|-|
| main, packing | The command, and the steps of packing |
| bitmap, pbm | Pictures |
| traces, following, paper, taken, moments, curves, fitting | Finding lines and arcs |
| hatching, lattice | Grouping lines into families |
| recovery, rounding, trials, savings | Turning those into strokes, and keeping the ones that pay |
| archive, bands, description, numbers, strokes | The file format |
| pieces, strip | Redrawing |
| borders | Coding the pixels along strokes |
| outlines, chains, hunches | Coding the rest |
| prediction, votes, tallies, range_coder, wide_coder | Learning chances, and range coding |
| pixels, canvas, shapes | The first format's pixels, and bands of halftone or noise |

The last six rows of that table define the formats. The code that finds strokes uses floating point, and can change without affecting old files.
