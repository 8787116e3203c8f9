// The lines that the program writes to standard error, as the tests expect them.

pub const lost_notice = "logship: api: its file was truncated or lost, along with any unread lines"

pub fn cut_short(source: Str) -> Text {
  "logship: {source}: a line was cut short at the end of a file"
}

// A .gz is only passed over if it's damaged.
pub fn passed_over(name: Str, source: Str = "api") -> Text {
  why = if name.ends_with(".gz") { "damaged" } else { "compressed" }
  "logship: {source}: passed over {name}, which is {why}, so its lines aren't shipped"
}
