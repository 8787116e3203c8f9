// A masker's memory as earlier versions saved it, when quotes and brackets didn't keep their Reach.
import json { Json }
import ./field_syntax { Depth, Reach, Scan }

pub data MemoryV1 is Json {
  partial_name: List<u8> = [],
  scans: List<ScanV1> = [],
  is_hiding: Bool = false,
}

pub type ScanV1 =
  | after_name(colon: Reach)
  | color_after_name(colon: Reach)
  | before_value(Reach)
  | color_before_value(Reach)
  | bare(Reach)
  | quoted(quote: u8, depth: Depth)
  | escaped(quote: u8, depth: Depth)
  | bracketed(Depth)
  | just_closed(by: u8)
  | rest_of_entry
  | string_prefix(Reach)
  | type_name(Reach)
  | space_after_type(Reach)
  | typed_quoted(reach: Reach, quote: u8, depth: Depth)
  | typed_escaped(reach: Reach, quote: u8, depth: Depth)
  | typed_bracketed(reach: Reach, depth: Depth)
  | typed_just_closed(reach: Reach, by: u8)

// Those versions hid a word after any closing quote or bracket, so that's how such a value ends.
pub fn ScanV1.upgraded(self) -> Scan {
  match self {
    :after_name(colon) => :after_name(colon)
    :color_after_name(colon) => :color_after_name(colon)
    :before_value(reach) => :before_value(reach)
    :color_before_value(reach) => :color_before_value(reach)
    :bare(reach) => :bare(reach)
    :quoted(quote, depth) => :quoted(:word, quote, depth)
    :escaped(quote, depth) => :escaped(:word, quote, depth)
    :bracketed(depth) => :bracketed(:word, depth)
    :just_closed(closer) => :just_closed(:word, closer)
    :rest_of_entry => :rest_of_entry
    :string_prefix(reach) => :string_prefix(reach)
    :type_name(reach) => :type_name(reach)
    :space_after_type(reach) => :space_after_type(reach)
    :typed_quoted(reach, quote, depth) => :typed_quoted(reach, quote, depth)
    :typed_escaped(reach, quote, depth) => :typed_escaped(reach, quote, depth)
    :typed_bracketed(reach, depth) => :typed_bracketed(reach, depth)
    :typed_just_closed(reach, closer) => :typed_just_closed(reach, closer)
  }
}
