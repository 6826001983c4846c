// These tests run the real main on a simulated machine.
import codec
import server/scenarios {
  CommandResult, check_all_or_nothing, check_concurrent, read_file, read_file_bytes, run_command,
  write_file,
}
import sim
import tasks
import ./bitmap { Bitmap }
import ./samples { Mark }
import ./tags { Tags }
import ./tiff_fields
import ./tiff_samples {
  Draft, Entry, draft, file_of, long, rational, resolution, short, three_pages,
}
import ./tiff_strips

// The rows of this picture are the bytes of "abcd".
const plain = "P1\n# notes\n16 2\n01100001 01100010\n01100011 01100100\n"
const raw = "P4\n16 2\nabcd"

// A drawing of 7 by 3, as the second format packed it.
const second_format = "RDC2\u{7}\u{3}\u{0}\u{1}\u{4}#5u8\u{15}h4H"

fn with_tool(scene: fn()) {
  scenarios.run(main, autostart: false, files: [("in.pbm", plain)], scene)
}

fn refusal(exit_code: u8, message: Str) -> CommandResult {
  CommandResult { exit_code, stderr: "ruled: {message}\n" }
}

test "a drawing is packed and unpacked" with scenarios {
  with_tool(() => {
    expect run_command("pack in.pbm a.rdc") == CommandResult {}
    expect run_command("unpack a.rdc out.pbm") == CommandResult {}
    expect read_file("out.pbm") == raw
  })
}

fn saved_picture(path: Str) -> Bitmap {
  pbm.parse(read_file_bytes(path) else panic("no such file")).picture
}

// Writes ring.pbm, which has a ring through the pixel at 10 and 100, and returns its picture.
fn write_ring(take marks: List<Mark> = []) -> Bitmap {
  marks.push(:ring(100.2, 99.7, 90.3, 4.1))
  picture = samples.drawing(200, 200, marks)
  rows = List.filled_by(200, y => copy picture.row(y)[..25]).flatten()
  write_file("ring.pbm", concat([pbm.header(200, 200), rows]))
  picture
}

test "a redrawing has the strokes and not the specks" with scenarios {
  with_tool(() => {
    _ = write_ring([:ring(100.0, 100.0, 0.0, 1.0)])
    expect run_command("pack ring.pbm a.rdc") == CommandResult {}
    expect run_command("redraw a.rdc a.pbm") == CommandResult {}
    expect saved_picture("a.pbm").is_ink(10, 100) and not saved_picture("a.pbm").is_ink(100, 100)

    expect run_command("pack --no-strokes ring.pbm b.rdc") == CommandResult {}
    expect run_command("redraw b.rdc b.pbm") == CommandResult {}
    expect saved_picture("b.pbm") == Bitmap.blank(200, 200)
  })
}

test "a dash is standard input or output" with scenarios {
  with_tool(() => {
    expect run_command("pack - a.rdc", input: raw) == CommandResult {}
    expect run_command("unpack a.rdc -") == CommandResult { stdout: raw }
  })
}

test "a command that's refused leaves the files as they were" with scenarios {
  with_tool(() => {
    expect run_command("pack in.pbm a.rdc") == CommandResult {}
    packed = read_file_bytes("a.rdc") else panic("it was just written")
    write_file("cut.rdc", packed[..packed.size - 1])
    write_file("out", "precious")

    expect run_command("pack a.rdc out")
      == refusal(1, "can't read the drawing: it isn't a PBM picture")
    expect run_command("unpack in.pbm out")
      == refusal(1, "can't unpack the file: it isn't a packed drawing")
    expect run_command("unpack cut.rdc out") == refusal(1, "can't unpack the file: it's damaged")
    expect run_command("pack x out") == refusal(2, "\"x\": no such file or folder")
    expect run_command("pack in.pbm ./in.pbm") == refusal(2, "the output would replace the input")
    expect run_command("pack in.pbm").exit_code == 2
    expect read_file("out") == "precious" and read_file("in.pbm") == plain
  })
}

test "whatever fails, the output is the old file or the new one" with scenarios {
  with_tool(() => {
    expect run_command("pack - a.rdc", input: "P4 8 1\nz") == CommandResult {}
    check_all_or_nothing("pack in.pbm a.rdc", reads: ["unpack a.rdc -"])
  })
}

test "a file can be unpacked while it's being replaced" with scenarios {
  with_tool(() => {
    expect run_command("pack - a.rdc", input: "P4 8 1\nz") == CommandResult {}
    check_concurrent("pack in.pbm a.rdc", "unpack a.rdc out.pbm")
  })
}

test "a file is read in parts just as it's read whole" with scenarios {
  // This takes more than one turn, and its rows have spare bits.
  rows =
    List.filled_by(1000 * 270, i => if i % 97 == 0 or i % 1000 == 999 { u8.wrap(i) } else { 0 })
  header = "P4 #{"x".repeat(each(0, 2000))}\n7995 270\n"
  with_tool(() => {
    write_file("big.pbm", concat([header, rows, " \n"]))
    expect run_command("pack --no-strokes big.pbm a.rdc") == CommandResult {}
    expect samples.unpack(read_file_bytes("a.rdc") else []) == saved_picture("big.pbm")
  })
}

test "a raw file that's too short or too long is refused" with scenarios {
  with_tool(() => {
    write_file("short.pbm", "P4 2147483647 2147483647\nab")
    write_file("long.pbm", raw + "\n" + raw)
    expect run_command("pack short.pbm a.rdc")
      == refusal(1, "can't read the drawing: it ends before its last pixel")
    expect run_command("pack long.pbm a.rdc")
      == refusal(1, "can't read the drawing: {pbm.Problem.trailing_data.message}")
    expect run_command("pack - -", input: "P4\n8 1\nz\nP4\n8 1\na")
      == refusal(1, "can't read the drawing: {pbm.Problem.trailing_data.message}")
  })
}

test "a drawing that's overwritten while it's read isn't packed as a mixture" with scenarios {
  // The longer comment has the file read whole, and not in parts.
  header = "P4 #{"x".repeat(each(0, 2000))}\n8 64\n"
  (before, after) = (header + "a".repeat(64), header + "b".repeat(64))
  last_operation = 40
  operation = each(1..=last_operation)
  with_tool(() => {
    write_file("live.pbm", before)
    _ = tasks.sleep(1s)  // A change within a tick of the last one has the same time.
    (outcome, overwritten) = sim.pause_at_file_operation(
      operation,
      1m,
      () => run_command("pack live.pbm a.rdc"),
      _ => write_file("live.pbm", after),
    )

    if operation == last_operation { expect overwritten is none }  // So none was left out.

    if read_file_bytes("a.rdc") is some(file) {
      expect outcome == CommandResult {}
      expect [before, after].any(text => pbm.parse(text).picture == samples.unpack(file))
    } else {
      expect overwritten is not none
      expect outcome == refusal(2, "\"live.pbm\": it has changed since it was read")
    }
  })
}

// The rows of some fine hatching that's 48 by 32, and of a broken ring with a speck that's 40
// by 40.
const hatching = [
  "61061c30430643061861430c430c3861061c061c304306180e1861430c380c3861061c301c304306",
  "18611861430c38613061061c304330430618614361430c38610661061c304306430e1861430c430c",
  "3061061c061c304306180e1861430c380c3061061c301c30430e18611861430c38613061061c3043",
  "30430e18614361430c30610661061c304306430e1861430c430c3061061c061c30430e180e186143",
  "0c300c3061061c301c30430e18611861430c30613061061c304330430e186143",
]

const ring = [
  "00000000000000000000000000000000007f00000007007000001c001c0000300006000040000100",
  "000000000001000000400200000020060000003004000000100c0000001808000000080800000008",
  "10000000041000000004100000000410000400041000000004100000000410000000041000000004",
  "1000000004080000000808000000080c000000180400000010060000003002000000200100000040",
  "000000000000400001000030000600001c001c00000700700000007f000000000000000000000000",
]

test "a small hatch and a small ring come back" with scenarios {
  (width, height, digits) = each((48, 32, hatching.join("")), (40, 40, ring.join("")))
  rows = codec.from_hex(digits) else panic("they're hexadecimal")
  pixels = rows.map(byte => Int(byte).to_radix(2, 8)).join("")
  with_tool(() => {
    write_file("small.pbm", "P1\n{width} {height}\n{pixels}\n")
    expect run_command("pack small.pbm a.rdc") == CommandResult {}
    expect run_command("unpack a.rdc out.pbm") == CommandResult {}
    expect read_file_bytes("out.pbm") == concat([pbm.header(width, height), rows])
  })
}

test "a file in the second format unpacks, unless it's damaged" with scenarios {
  with_tool(() => {
    write_file("second.rdc", second_format)
    write_file("damaged.rdc", second_format.replace("u8", "u9"))
    expect run_command("unpack second.rdc -") == CommandResult { stdout: "P4\n7 3\n$\u{0}\u{2}" }
    expect run_command("redraw second.rdc -")
      == CommandResult { stdout: "P4\n7 3\n\u{0}\u{0}\u{0}" }
    expect run_command("unpack --page 2 second.rdc -")
      == refusal(2, "there's no page 2: the file has 1 page")
    expect run_command("unpack damaged.rdc -") == refusal(1, "can't unpack the file: it's damaged")
  })
}

fn packed_drawing(text: Str) -> List<u8> { packing.pack(pbm.parse(text)) }

// Writes a file of three pages, whose second is `second`, and whose last is the picture "abcd".
fn write_three_pages(path: Str, second: [u8]) {
  (first, last) = (packed_drawing("P4 8 1\nz"), packed_drawing(raw))
  write_file(path, pages.bind([
    PackedPage { tags: Tags { resolution: resolution((600, 2), (1, 3), :inch) }, drawing: first },
    PackedPage { tags: Tags { orientation: 6 }, drawing: second },
    PackedPage { tags: Tags { resolution: resolution((2, 1), (1, 1), :relative) }, drawing: last },
  ]))
}

test "the pages of a new file or an old one are listed" with scenarios {
  with_tool(() => {
    write_three_pages("a.rdc", packed_drawing("P1 1 2 01"))
    expect run_command("info a.rdc")
      == CommandResult { stdout: "1 8 1 300 1/3 inch\n2 1 2\n3 16 2 2 1 none\n" }
    expect run_command("info -", input: second_format) == CommandResult { stdout: "1 7 3\n" }
  })
}

test "a page is written without opening the others, but a listing needs them all" with scenarios {
  with_tool(() => {
    write_three_pages("a.rdc", "RDC3 and then rubbish")
    expect run_command("unpack --page 1 a.rdc -") == CommandResult { stdout: "P4\n8 1\nz" }
    expect run_command("unpack a.rdc - --page 3") == CommandResult { stdout: raw }
    expect run_command("redraw --page 1 a.rdc -") == CommandResult { stdout: "P4\n8 1\n\u{0}" }
    for command in ["unpack --page 2 a.rdc -", "info a.rdc"] {
      expect run_command(command) == refusal(1, "can't unpack the file: it's damaged")
    }
  })
}

test "nothing is written for a page that isn't there, or a PBM of several" with scenarios {
  (command, output) = (each("unpack", "redraw"), each("-", "out"))
  with_tool(() => {
    write_three_pages("a.rdc", packed_drawing(raw))
    write_file("one.rdc", packed_drawing(raw))
    for number in [-1, 0, 4] {
      expect run_command("{command} --page {number} a.rdc {output}")
        == refusal(2, "there's no page {number}: the file has 3 pages")
    }

    expect run_command("{command} --page 2 one.rdc {output}")
      == refusal(2, "there's no page 2: the file has 1 page")
    expect run_command("{command} a.rdc {output}")
      == refusal(2, "a PBM can't hold the file's 3 pages: choose one with --page")
    expect read_file("out") is none
  })
}

test "another program's TIFF is packed, from a file or a pipe" with scenarios {
  with_tool(() => {
    write_file("case", three_pages)
    expect run_command("pack --no-strokes case a.rdc") == CommandResult {}
    expect run_command("info a.rdc")
      == CommandResult { stdout: "1 5403 216 300 300 inch\n2 403 301 118 237/2 cm\n3 701 500\n" }
    expect run_command("pack - b.rdc", input: file_of([draft(16, 2, [copy "abcd".bytes])]))
      == CommandResult {}
    expect run_command("unpack b.rdc -") == CommandResult { stdout: raw }
  })
}

// This has four rows.
fn faxed_page(height: u32) -> Draft {
  draft(21, height, [[0x39, 0x73, 0x6a, 0x3d, 0x07, 0x00, 0x10, 0x01]]).setting([short(259, 4)])
}

test "one bad page refuses the whole file, and is named" with scenarios {
  (second, message) = each(
    (faxed_page(5), "page 2 is damaged: it has too few rows"),
    (
      draft(2, 1, [[0x41, 0x22]]).setting([short(258, 8)]),
      "page 2 is unsupported: it's gray or in color",
    ),
  )
  with_tool(() => {
    write_file("bad.tif", file_of([faxed_page(4), second]))
    write_file("out", "precious")
    for output in ["-", "out"] {
      expect run_command("pack bad.tif {output}") == refusal(1, "can't read the TIFF: {message}")
    }

    expect read_file("out") == "precious"
  })
}

test "a file that begins as a TIFF is refused as one" with scenarios {
  with_tool(() => {
    write_file("big.tif", "II+\u{0}\u{8}\u{0}\u{0}\u{0}")
    expect run_command("pack big.tif -")
      == refusal(1, "can't read the TIFF: the file is unsupported: it's a BigTIFF")
    expect run_command("pack - -", input: file_of([]))
      == refusal(1, "can't read the TIFF: the file is damaged: it has no pages")
  })
}

test "a TIFF comes back with the same pages" with scenarios {
  case = file_of(
    [
      faxed_page(4).setting([rational(282, 600, 2), rational(283, 300, 1)]),
      draft(7, 3, [[0x54, 0x32], [0x06]]).setting([
        short(262, 1),
        short(274, 3),
        short(278, 2),
        rational(282, 11_811, 100),
        rational(283, 118, 1),
        short(296, 3),
      ]),
      draft(16, 3, [[0x52, 0x3b, 0x6f]])
        .setting([short(259, 4), rational(282, 300, 1), rational(283, 0, 1), short(296, 2)]),
    ],
    true,
  )
  with_tool(() => {
    write_file("case.tif", case)
    for command in ["pack case.tif a.rdc", "unpack a.rdc back.TIF", "pack back.TIF b.rdc"] {
      expect run_command(command) == CommandResult {}
    }

    expect read_file_bytes("a.rdc") == read_file_bytes("b.rdc")
    expect run_command("info b.rdc")
      == CommandResult { stdout: "1 21 4 300 300 inch\n2 7 3 11811/100 118 cm\n3 16 3\n" }
    expect run_command("unpack --page 1 b.rdc -").stdout.bytes
      == concat(["P4\n21 4\n", [7, 0, 0, 7, 8, 0, 0, 8, 0, 0, 0x1e, 0]])
    expect run_command("unpack b.rdc -")
      == refusal(2, "a PBM can't hold the file's 3 pages: choose one with --page")

    expect run_command("unpack --page 2 b.rdc two.tiff") == CommandResult {}
    expect saved_pages("two.tiff") == [
      (
        Tags { orientation: 3, resolution: resolution((11_811, 100), (118, 1), :centimeter) },
        Bitmap.of_rows(7, 3, [0xaa, 0xcc, 0xf8]),
      ),
    ]
  })
}

fn saved_pages(path: Str) -> List<(Tags, Bitmap)> {
  file = read_file_bytes(path) else panic("no such file")
  tiff.pages(file).map(page => (page.tags, tiff_strips.decode(page).picture))
}

test "the option or the output's name chooses a TIFF, for an old file too" with scenarios {
  with_tool(() => {
    write_file("old.tif", second_format)
    for (option, name) in [("--tiff", "a.pbm"), ("", "a.tif"), ("", "a.TiFf")] {
      expect run_command("unpack {option} old.tif {name}") == CommandResult {}
      expect saved_pages(name) == [(Tags {}, Bitmap.of_rows(7, 3, [0x24, 0, 2]))]
      expect run_command("redraw {option} old.tif {name}") == CommandResult {}
      expect saved_pages(name) == [(Tags {}, Bitmap.blank(7, 3))]
    }

    for name in ["motif", "a.tif.pbm"] {
      expect run_command("unpack old.tif {name}") == CommandResult {}
      expect read_file(name) == "P4\n7 3\n$\u{0}\u{2}"
    }
  })
}

test "none of a TIFF is written if a later page is damaged" with scenarios {
  with_tool(() => {
    write_three_pages("a.rdc", "RDC3 and then rubbish")
    expect run_command("unpack --tiff a.rdc -") == refusal(1, "can't unpack the file: it's damaged")
  })
}

test "whatever fails, a TIFF is the old file or the new one" with scenarios {
  with_tool(() => {
    write_three_pages("a.rdc", packed_drawing(raw))
    expect run_command("unpack --page 1 a.rdc out.tif") == CommandResult {}
    check_all_or_nothing("unpack a.rdc out.tif")
  })
}

test "a TIFF and then a pipe are appended to an old file" with scenarios {
  more = file_of([
    draft(7, 2, [[0x62, 0x1c]])
      .setting([short(274, 6), rational(282, 600, 1), rational(283, 600, 2), short(296, 2)]),
    draft(14, 4, [[0x01, 0x00, 0x7f, 0x7c, 0x01, 0x00, 0x21, 0x04]])
      .setting([rational(282, 118, 1), rational(283, 11_811, 100), short(296, 3)]),
  ])
  sheet = "P1\n15 3\n010000100011000\n001001000100100\n000110000011001\n"
  with_tool(() => {
    write_file("case.rdc", second_format)
    write_file("more.tif", more)
    expect run_command("pack --append more.tif case.rdc") == CommandResult {}
    expect run_command("pack --append --no-strokes - case.rdc", input: sheet) == CommandResult {}
    expect run_command("info case.rdc")
      == CommandResult { stdout: "1 7 3\n2 7 2 600 300 inch\n3 14 4 118 11811/100 cm\n4 15 3\n" }
    expect run_command("unpack --page 1 case.rdc -")
      == CommandResult { stdout: "P4\n7 3\n$\u{0}\u{2}" }
    expect run_command("unpack --page 3 case.rdc -")
      == CommandResult { stdout: "P4\n14 4\n\u{1}\u{0}\u{7f}|\u{1}\u{0}!\u{4}" }

    expect run_command("unpack case.rdc all.tif") == CommandResult {}
    expect saved_pages("all.tif")
      == [(Tags {}, Bitmap.of_rows(7, 3, [0x24, 0, 2]))]
        + saved_pages("more.tif")
        + [(Tags {}, Bitmap.of_rows(15, 3, "B0$H\u{18}2"))]
  })
}

test "appending to no file is just packing" with scenarios {
  drawing = each("in.pbm", "in.tif")
  with_tool(() => {
    write_file("in.tif", file_of([faxed_page(4)]))
    expect run_command("pack --append {drawing} new.rdc") == CommandResult {}
    expect run_command("pack {drawing} plain.rdc") == CommandResult {}
    expect read_file_bytes("new.rdc") == read_file_bytes("plain.rdc")
  })
}

test "a page is appended again, and only it goes without strokes" with scenarios {
  with_tool(() => {
    picture = write_ring()
    for option in ["", "--no-strokes", ""] {
      expect run_command("pack --append {option} ring.pbm a.rdc") == CommandResult {}
    }

    expect run_command("unpack a.rdc pixels.tif") == CommandResult {}
    expect saved_pages("pixels.tif") == List.filled(3, (Tags {}, picture))
    expect run_command("redraw a.rdc strokes.tif") == CommandResult {}
    expect saved_pages("strokes.tif").map(page => page.1.is_ink(10, 100)) == [true, false, true]
  })
}

test "nothing is appended to a file that isn't packed, or is damaged" with scenarios {
  several = pages.bind([PackedPage { tags: Tags {}, drawing: second_format }])
  (content, message) = each(
    (copy three_pages, "it isn't a packed drawing"),
    (copy "Figures 1 to 4 are due.\n".bytes, "it isn't a packed drawing"),
    (List<u8>(), "it isn't a packed drawing"),
    (second_format.bytes.replace("u8", "u9"), "it's damaged"),
    (several.replace("u8", "u9"), "it's damaged"),
    (copy several[..several.size - 1], "it's damaged"),
  )
  with_tool(() => {
    write_file("case", content)
    expect run_command("pack --append in.pbm case")
      == refusal(1, "can't add to the file: {message}")
    expect read_file_bytes("case") == content
  })
}

test "an append that's refused leaves the case as it was" with scenarios {
  with_tool(() => {
    write_file("case.rdc", second_format)
    write_file("bad.tif", file_of([faxed_page(4), faxed_page(5)]))
    expect run_command("pack --append bad.tif case.rdc")
      == refusal(1, "can't read the TIFF: page 2 is damaged: it has too few rows")
    expect run_command("pack --append x case.rdc") == refusal(2, "\"x\": no such file or folder")
    for name in ["case.rdc", "in.pbm"] {
      expect run_command("pack --append {name} ./{name}")
        == refusal(2, "the output would replace the input")
    }

    for name in ["-", "."] {
      expect run_command("pack --append in.pbm {name}")
        == refusal(2, "--append needs an ordinary file to add to")
    }

    expect read_file("case.rdc") == second_format and read_file("in.pbm") == plain
  })
}

test "whatever fails, a case has all of the new pages or none" with scenarios {
  with_tool(() => {
    write_three_pages("a.rdc", second_format)
    write_file("more.tif", file_of([faxed_page(4), faxed_page(3)]))
    check_all_or_nothing("pack --append more.tif a.rdc")
  })
}

test "a case can be unpacked while it's appended to" with scenarios {
  with_tool(() => {
    write_three_pages("a.rdc", second_format)
    check_concurrent("pack --append in.pbm a.rdc", "unpack a.rdc out.tif")
  })
}

test "a drawing that follows a TIFF is refused, and isn't lost" with scenarios {
  first = file_of([draft(16, 3, [[0x7f, 0x01, 0x41, 0x01, 0x7f, 0x7f]])])
  after = each(
    file_of([draft(8, 2, [[0x18, 0x24]]), draft(24, 1, [[1, 2, 4]])], true),
    copy "\u{0}\u{0}\r\nP1\n3 2\n101\n010\n".bytes,
  )
  refused =
    refusal(1, "can't read the TIFF: the file has more after its last page, like a second drawing")
  with_tool(() => {
    write_file("case.rdc", second_format)
    write_file("joined.tif", first + after)
    expect run_command("pack --append - case.rdc", input: first + after) == refused
    expect run_command("pack joined.tif -") == refused
    expect read_file("case.rdc") == second_format
  })
}

test "a TIFF's pixels, tags or last words may look like another drawing" with scenarios {
  rows = "P4\n8 1\n\u{18}II*\u{0}"
  name = Entry { tag: 305, kind: 2, values: "P4 scanner\u{0}".bytes.map(byte => u32(byte)) }
  with_tool(() => {
    write_file("case.rdc", second_format)
    write_file("named.tif", file_of([draft(8, 2, [[0x3c, 0x42]]).setting([name])]))
    expect run_command("pack --append named.tif case.rdc") == CommandResult {}
    expect run_command("info case.rdc") == CommandResult { stdout: "1 7 3\n2 8 2\n" }

    noted = file_of([draft(32, 3, [copy rows.bytes])])
    write_file("noted.tif", concat([noted, "\u{0}\u{0}scanned on P4 paper\n"]))
    expect run_command("pack noted.tif noted.rdc") == CommandResult {}
    expect run_command("unpack noted.rdc -") == CommandResult { stdout: "P4\n32 3\n{rows}" }
  })
}

test "a picture in a child directory is refused, and isn't lost" with scenarios {
  // The third page's directory is taken out of the chain, and made the second one's child.
  chain: List<Draft> = [
    draft(8, 2, [[0x7f, 0x41]]),
    draft(8, 2, [[0x18, 0x24]]).setting([long(330, 0)]),
  ]
  var file = file_of(chain + [draft(16, 1, [[0x55, 0x2a]])])
  link = file_of(chain).size - 4
  file.store_le32(link - 4, file.load_le32(link))
  file.store_le32(link, 0)
  refused = refusal(1, "can't read the TIFF: page 2 is unsupported: it has a child directory")
  with_tool(() => {
    write_file("case.rdc", second_format)
    write_file("child.tif", file)
    expect run_command("pack --append child.tif case.rdc") == refused
    expect run_command("pack child.tif -") == refused
    expect read_file("case.rdc") == second_format
  })
}

test "a tag that runs out of a TIFF doesn't hide the drawing after it" with scenarios {
  // The name is the last entry, and its count is changed.
  name = Entry { tag: 305, kind: 2, values: "scanner".bytes.map(byte => u32(byte)) }
  var file = file_of([draft(8, 2, [[0x18, 0x24]]).setting([name])])
  file.store_le32(file.size - 12, 0x7000)
  with_tool(() => {
    write_file("long-tag.tif", concat([file, "\nP1\n2 1\n10\n"]))
    expect run_command("pack long-tag.tif -")
      == refusal(1, "can't read the TIFF: the file {tiff_fields.Problem.trailing_drawing.message}")
  })
}

test "a big-endian TIFF in the other fill order comes back as a PBM" with scenarios {
  page = draft(24, 3, [copy "y9Y\u{3}\u{3}\u{3}".bytes, copy "s3S".bytes])
    .setting([short(262, 1), short(266, 2), long(278, 2)])
  with_tool(() => {
    write_file("reversed.tif", file_of([page], true))
    expect run_command("pack reversed.tif reversed.rdc") == CommandResult {}
    expect run_command("unpack reversed.rdc -") == CommandResult { stdout: "P4\n24 3\nace???135" }
  })
}
