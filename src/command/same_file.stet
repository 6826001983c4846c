// Finds when two operands or standard streams lead to one file, which a command could then spoil.
part of main

type SameFile {}

// An operand of - has no path of its own, but the shell may have led its stream to a file.
fn input_path(from: Path?) -> Path { from else "/dev/stdin" }
fn output_path(to: Path?) -> Path { to else "/dev/stdout" }

// Returns the file that both paths lead to, if there is one.
fn common_file(first: Path, second: Path) -> io.Stat? {
  found = try io.stat(first)
  if found.is_same_file(try io.stat(second)) { found } else { none }
}

// A terminal or a socket can be both the input and the output, since writing to it changes nothing
// that's to be read.
fn check_distinct(from: Path?, to: Path?) {
  file = common_file(input_path(from), output_path(to)) else return
  if file.kind is not :char_device | :socket { fail SameFile {} }
}

// Whether standard error leads to the same ordinary file. This can't fail, as there may be nowhere
// to say so. The command meets any bad name again.
fn takes_errors(path: Path) -> Bool {
  file = common_file(path, "/dev/stderr") catch _ { return false }
  file?.kind == :file
}
