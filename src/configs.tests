// Configs for the tests that run the real main.

pub const two_files = `
  {"private_fields":["pin"],"batch_entries":3,"sources":[
  {"name":"api","folder":"logs","file":"api.log"},
  {"name":"db","folder":"logs","file":"db.log","rules":{"starts":["%d"]}}]}
  `

pub const one_file = `
  {"private_fields":[],"sources":[
  {"name":"a","folder":"logs","file":"all.log","rules":{"tag":"a|"}},
  {"name":"b","folder":"logs","file":"all.log","rules":{"tag":"b|"}}]}
  `

pub fn lone_source(rules: Str = `{}`) -> Text {
  `{"private_fields":["password","token","pwd"],"sources":[`
    + `{"name":"api","folder":"logs","file":"api.log","rules":RULES}]}`.replace("RULES", rules)
}

// Each source is given as its file and its pattern, if it has one.
pub fn dated_sources(sources: [(Str, Str)]) -> Text {
  listed = sources.map(((file, pattern)) => {
    rotated = if pattern.is_empty() { "" } else { `,"rotated":"*"`.replace("*", pattern) }
    `{"name":"*","folder":"logs","file":"*"`.replace("*", file) + "{rotated}}"
  })

  `{"private_fields":["token"],"sources":[*]}`.replace("*", listed.join(","))
}
