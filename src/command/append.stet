// Carries out `ruled pack --append`. The packed file that it adds to is called the case.
part of main

type CantAppend = not_ordinary | bad_file(archive.Problem) | too_large(page: Int)

fn append(from: Path?, to: Path?, options: Pack) {
  // A case is only replaced by itself and the new pages, and once the other commands would take it.
  claim before replace_case(_, written) {
    last read_and_join returned joined
      and written == joined
      and memory.find_too_large(written) returned none
  }

  claim before io.save_with(_, _) {
    memory.rehearse_unpacking returned _ and memory.rehearse_redrawing returned _
  }

  path = to else fail CantAppend.not_ordinary
  if not has_ordinary_file(path) { return pack(from, to, options) }

  file = read_and_join(from, path, options) catch archive.Problem(problem) {
    fail CantAppend.bad_file(problem)
  }

  // The old pages are included, since a longer file leaves them less memory.
  if memory.find_too_large(file) is some(page) { fail CantAppend.too_large(page) }
  replace_case(path, file)
}

// Unlike `save_or_print`, this never writes to a stream, which could have the old bytes in front.
fn replace_case(path: Path, file: [u8]) { io.save_with(path, add => add(file)) }

// Returns false if nothing is there, and fails if something else is.
fn has_ordinary_file(path: Path) -> Bool {
  // A loop of links is invalid.
  there = io.stat(path) catch io.Error { reason: :invalid, .. } { fail CantAppend.not_ordinary }
  found = there else return false
  is_dash = common_file(path, output_path(none)) is not none
  if found.kind != :file or is_dash { fail CantAppend.not_ordinary }
  true
}

// The old pages are read last, so they take no memory from packing the new ones.
fn read_and_join(from: Path?, to: Path, options: Pack) -> List<u8> {
  // What was in the file comes first, and then all that was packed.
  claim if succeeds {
    last io.read returned earlier
      and last read_and_pack returned later
      and pages.join(earlier, later) returns joined
      and result == joined
  }

  check_distinct(from, to)

  // A file that was named by mistake may not fit in memory.
  var head = List.filled(head_size, u8(0))
  count = io.open(to).read_at(0, edit head)
  if not pages.has_signature(head[..count]) { fail archive.Problem.not_packed }

  added = read_and_pack(from, to, options)
  pages.join(io.read(to), added)
}
