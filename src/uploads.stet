// What the routes that take a CSV sheet have in common.
import json { Json }
import server/http { Response }
import ./sheet_rows { BadSheet, Problem }

pub const options = http.Options { max_body: 4 << 20, cpu: 2s }

pub type Upload<T> = rows(T) | refused(BadSheet)

// Reads a sheet while other requests go on.
pub fn read<T: Copy + Owned>(
  request: http.Request,
  parse: pure fn() -> T fails BadSheet,
) -> Upload<T> {
  request.compute(() => Upload<T>.rows(parse()) catch sheet { Upload<T>.refused(sheet) })
}

data BadSheetReply is Json { error: Text, message: Text, problems: List<Problem> }

pub fn refuse_sheet(sheet: BadSheet) -> Response {
  message = "Nothing was saved. Correct the sheet, and send it again."
  http.json(422, json.encode(BadSheetReply {
    error: "bad_sheet",
    message,
    problems: sheet.problems,
  }))
}

data ConflictReply is Json {
  error: Text,
  message: Text,
  codes: List<Text>,
  unsafe_not_saved: List<Text>?,
}

// `codes` are the tags or labels that can't be saved. `unsafe_not_saved` is for a sheet of chairs,
// and has the tags that it marks unsafe and that aren't recorded so.
pub fn refuse_codes(
  error: Str,
  reason: Str,
  take codes: List<Text>,
  take unsafe_not_saved: List<Text>? = none,
) -> Response {
  var message = "Nothing was saved. {reason}"
  if unsafe_not_saved is some(tags) and not tags.is_empty() {
    message.add(" The frames in unsafe_not_saved aren't recorded as unsafe, so mend the sheet and")
    message.add(" send it again, or use POST /shipments/:code/chairs/:tag/unsafe for each.")
  }

  http.json(409, json.encode(ConflictReply { error, message, codes, unsafe_not_saved }))
}
