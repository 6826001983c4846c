# ruled

Packs black-and-white technical drawings without loss. It traces thin runs of ink, fits lines and arcs to them, and groups evenly spaced lines into hatches. Then it redraws those in integers, and range-codes the real pixels with the redrawing and their neighbors as context.

Build it with `stet build -o ruled`. It reads PBM pictures, raw or plain.

    python3 test/sheet.py scanned 1 > sheet.pbm      # a made-up patent sheet to try
    ./ruled pack sheet.pbm sheet.rdc
    ./ruled unpack sheet.rdc restored.pbm
    ./ruled redraw sheet.rdc strokes.pbm             # just the strokes that were kept
    ./ruled pack --no-strokes sheet.pbm - | wc -c    # - is standard input or output

It exits with 1 if its input isn't a valid drawing or packed file, and with 2 for a wrong command line or a file that it can't read or write.

## Sizes and speed

These sheets are at 600 dots an inch, and come from test/sheet.py. No real scans have been measured. "Runs" is the best that a fixed code for each color's run lengths could do. The times are on four cores.

| Sheet | Runs | No strokes | Packed | To pack | To unpack |
|-|-:|-:|-:|-:|-:|
| A4, clean | 210 KB | 31 KB | 9.3 KB | 0.4 s | 0.1 s |
| A4, askew with ragged edges | 279 KB | 76 KB | 47 KB | 0.5 s | 0.15 s |
| A0, askew with ragged edges | | 905 KB | 604 KB | 6 s | 1.6 s |
| A0, blank | | 19 bytes | 19 bytes | 0.2 s | 0.03 s |

Packing the A0 sheet takes 230 MB of memory. Unpacking holds only the packed file, its strokes and a few rows.

## What's proved

- A file is never larger than the same coder makes with no strokes, and it has the chosen strokes whenever they make it smaller.
- A stroke is chosen only if its estimated saving exceeds its description, and thinning a hatch applies the same rule to each of its lines. How good the estimates are, and that every hatch is thinned, is only tested.
- A file whose checksum is wrong is refused.
- No input can crash the reading of a PBM, or of a packed file's header and strokes, short of running out of memory.

## What's checked on every run

Every pixel comes back: `pack` unpacks its own result and compares it with the drawing, and stops without writing if they differ. It's proved that this check can't be skipped. That it always passes is only tested.

## What's only tested

- A PBM is read and written with the right pixels.
- Redrawing and decoding pixels don't crash, even on a forged file with a right checksum.
- The integer redrawing agrees with plain geometry, and lines, arcs and hatches are found.
- Files are much smaller than run coding makes them, and blank paper is skipped quickly.
- A file from the first version still unpacks.
- A command that fails, or is killed, leaves the old output file or the new one.

## Where things are

| In src/ | |
|-|-|
| main, packing | The command, and the steps of packing |
| bitmap, pbm | Pictures |
| traces, paper, following, curves, fitting | Finding lines and arcs |
| hatching, lattice | Grouping lines into families |
| recovery, rounding, savings | Turning those into strokes, and keeping the ones that pay |
| archive, description, numbers, strokes | The file format |
| shapes, canvas | Redrawing |
| pixels, prediction, range_coder | Coding the pixels |

The last three rows of that table define the format. The code that finds strokes uses floating point, and can change without affecting old files.
