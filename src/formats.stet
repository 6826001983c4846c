// The formats that a drawing may have been packed in. All are read, and only the current one is
// written. archive.stet describes their bytes.

pub table Format | signature: Str {
  first          | "RDC1"
  second         | "RDC2"
  third          | "RDC3"
}

pub const signature_size = 4

claim every format: Format { format.signature.size == signature_size }

// The first format has no bands. The second codes their borders another way than the third, has no
// tips, and never uses strokes in a texture.
pub type BandedFormat = Format where it != :first

pub const current: BandedFormat = :third

// Returns none if the bytes don't begin as a packed drawing does.
pub fn of_drawing(file: [u8]) -> Format? {
  Format.all.first_where(format => file.starts_with(format.signature))
}

expect of_drawing("RDC1") == :first and of_drawing("RDC3 and more") == :third
expect of_drawing("RDCP") is none and of_drawing("RDC") is none
