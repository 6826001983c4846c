// Packs a TIFF a page at a time, each just as it would be packed as a PBM.
import tasks
import ./bitmap { Bitmap, Side, tile_side }
import ./memory
import ./packing
import ./pages
import ./tags { Tags }
import ./tiff { Refusal, TiffPage }
import ./tiff_fields { Problem }
import ./tiff_strips

pub fn pack(take file: List<u8>, no_strokes: Bool) -> List<u8> {
  packed = pack_pages(file, no_strokes)
  pages.bind(packed.map(page => pages.PackedPage { tags: page.0, drawing: page.1 }))
}

// The TIFF is gone once this returns, so it's never in memory with two copies of the result.
fn pack_pages(take file: List<u8>, no_strokes: Bool) -> List<(Tags, List<u8>)> {
  // No page is lost, and the tags stay in their order.
  claim if succeeds and tiff.pages(old file) returns given {
    result.size == given.size and every i in 0..given.size { result[i].0 == given[i].tags }
  }

  var packed = List<(Tags, List<u8>)>(), held = Int(file.size)
  all = tiff.pages(file)
  for i, page in all {
    drawing = pack_page(page, no_strokes, held) catch failure {
      fail match failure {
        Problem(problem) => Refusal { page: i + 1, problem }
        tasks.StopReport(report) if report.reason == :memory => Refusal {
          page: i + 1,
          problem: :too_large,
        }
        tasks.StopReport(report) => panic("packing a page was stopped: {report}")
      }
    }

    held += drawing.size
    packed.push((page.tags, drawing))
  }

  packed
}

// `held` is the memory that the files take.
fn pack_page(page: TiffPage, no_strokes: Bool, held: Int) -> List<u8> {
  if memory.is_too_large_to_try(page.width, page.height) { fail Problem.too_large }

  memory.pack_within_limit(most_to_decode(page.width, page.height), held, () => {
    original = tiff_strips.decode(page)
    picture = original.picture
    memory.pack_within_limit(
      most_to_pack(picture),
      held + tile_size * picture.inked_tiles(0, page.height),
      () => {
        if no_strokes { packing.pack_without_strokes(original) } else { packing.pack(original) }
      },
    )
  })
}

// The bytes that a tile with ink takes.
const tile_size = tile_side * tile_side / 8

// Every tile may have ink, and a shelf's rows are in memory as well.
fn most_to_decode(width: Side, height: Side) -> i128 { i128(width + 256) * (height + 64) / 4 }

// This is well over what any drawing that was tried has taken. Short, close dashes take the most,
// which is about 5 bytes a pixel.
fn most_to_pack(picture: Bitmap) -> i128 {
  (width, height) = (i128(picture.width), i128(picture.height))
  ink = i128(picture.inked_tiles(0, picture.height)) * tile_side * tile_side
  (1 << 24) + 1024 * width + 64 * height + width * height / 4 + 8 * ink
}
