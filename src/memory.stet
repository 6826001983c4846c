// Keeps rule 8 of NOTES.md: a file that `pack` wrote unpacks with the same memory, and a valid file
// is refused for memory only if the work would take over half of it.
//
// A few bytes can describe an enormous picture. So work that might take over half of its budget is
// given a trial, on one core, where it can be stopped. The estimates of what it might take are
// `archive.most_memory`, and `most_to_decode` and `most_to_pack` in tiff_packing.stet.
import runtime
import tasks
import ./archive { Archive }
import ./bitmap { Side }
import ./pages { PackedPage }

// The shares below are taken of `total`. A trial counts `spent` as if the work had asked for it.
data Budget { total: Int, spent: Size = 0 }

// Rule 8 promises half, so work that can't take more needs no trial.
fn Budget.needs_trial(self, estimate: i128) -> Bool { estimate > @total / 2 }

// A trial has two thirds. That's well over half, since it also counts the room that a list has
// asked for and never uses.
fn Budget.trial_limits(self) -> tasks.Limits {
  tasks.Limits { memory: max(@total / 3 * 2 - @spent, 1) }
}

// A packed file is part of the work of unpacking it, so it comes out of the two thirds. That leaves
// a whole third of the memory for writing the output.
fn unpacking_budget(file_size: Size) -> Budget? {
  Budget { total: try available(), spent: file_size }
}

// A TIFF can be most of the memory by itself, and still have small pages. So what's held comes off
// first, and a page has its shares of the rest.
fn packing_budget(held: Int) -> Budget? { Budget { total: (try available()) - held } }

// Returns the bytes that the process may use, or none if there's no limit.
fn available() -> Int? { runtime.read(:memory_limit) }

// The strips that a TIFF's writer keeps have an eighth, which fits in what a trial leaves free.
pub fn room_for_strips() -> Int { (available() else Int.max_value()) / 8 }

// A page's trial was stopped. Pages are counted from 1.
pub data Stopped { page: Int, report: tasks.StopReport }

// Returns the number of a page that `unpack` or `redraw` would refuse for memory, if there is one.
pub fn find_too_large(file: [u8]) -> Int? {
  all = pages.open(file)
  {
    rehearse_unpacking(all, file.size)
    rehearse_redrawing(all, file.size)
  } catch Stopped(stopped) {
    if stopped.report.reason != :memory { fail stopped }
    return stopped.page
  }

  none
}

pub fn rehearse_unpacking(all: [PackedPage], file_size: Size) {
  rehearse(all, file_size, packed => packed.write_rows(_ => {}, is_frugal: true))
}

pub fn rehearse_redrawing(all: [PackedPage], file_size: Size) {
  rehearse(all, file_size, packed => packed.each_redrawn_row(_ => {}))
}

// Even a drawing's strokes may not fit in memory.
pub fn rehearse_opening(all: [PackedPage], file_size: Size) {
  rehearse(all, file_size, _ => {})
}

// Work that writes can't be stopped halfway, so its trial is a rehearsal that writes nothing.
fn rehearse(
  all: [PackedPage],
  file_size: Size,
  work: concurrent fn(Archive) fails archive.Problem,
) {
  budget = unpacking_budget(file_size) else return
  for i, page in all {
    if not might_not_fit(page) { continue }
    tasks.isolated_yielding(
      budget.trial_limits(),
      forever,
      () => work(archive.open(page.drawing)),
    ) catch tasks.StopReport(report) {
      fail Stopped { page: i + 1, report }
    }
  }
}

// Such a page is rehearsed, and then has to be unpacked as frugally as it was there.
pub fn might_not_fit(page: PackedPage) -> Bool {
  available() is some(total) and Budget { total }.needs_trial(archive.most_memory(page.drawing))
}

// Does a step of packing a TIFF's page, while the files and any earlier step hold some memory. The
// step writes nothing, so a trial's result is the one that's used.
pub fn pack_within_limit<E: Copy>(
  estimate: i128,
  held: Int,
  step: concurrent fn() -> List<u8> fails E,
) -> List<u8> {
  budget = packing_budget(held) else return step()
  if budget.needs_trial(estimate) { tasks.isolated(budget.trial_limits(), f: step) } else { step() }
}

// Whether a TIFF's page is refused untried. Blank rows take no memory, so a trial wouldn't stop it,
// but each is looked at, and a tiny file can have days' worth of them.
pub fn is_too_large_to_try(width: Side, height: Side) -> Bool {
  available() is some(total) and is_hopeless(width, height, total)
}

// Rows that take no more bytes than this are looked at however little memory there is.
const always_tried = 1 << 32

fn is_hopeless(width: Side, height: Side, total: Int) -> Bool {
  bitmap.row_size(width) * height > max(total, always_tried)
}
