// Recognizes a file's text, whatever the file is called and whether or not it's been gzipped.
import crc
import json { Json }

// How many of the bytes last read are compared, to notice that a file has been rewritten.
pub const checked_bytes = 1024

// Stands for the first `text_size` bytes of a text. The checksum is of their last `checked_bytes`.
pub data Fingerprint { text_size: Size = 0, checksum: u64 = 0 }

pub Fingerprint is Json { text_size as "size" }

pub fn Fingerprint.of(size: Size, last_bytes: [u8]) -> Fingerprint {
  Fingerprint { text_size: size, checksum: crc.crc64(0, last_bytes.last_items(checked_bytes)) }
}

// Where the checked bytes begin, in a text of this size.
pub fn checked_from(size: Size) -> Size { size - min(size, checked_bytes) }
