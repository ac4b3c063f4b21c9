// Parsing a save so that a bad part of it costs only itself.
import json

// By default, a name that's repeated or a value that's nested too deeply would make the whole text
// unreadable. With these options, it fails only when that part is decoded.
const options = json.Options { allow_duplicates: true, keep_deeper_raw: true }

// This is none if the text isn't JSON at all.
pub fn parse(text: Str) -> json.Doc? {
  json.parse_with(text, options) catch _ { return none }
}
