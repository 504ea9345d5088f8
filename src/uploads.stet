// What the routes that take a CSV sheet have in common.
import json { Json }
import server/http { Response }
import ./sheet_rows { BadSheet, Problem }

pub const options = http.Options { max_body: 4 << 20, cpu: 2s }

pub type Upload<T> = rows(T) | refused(BadSheet)

// Reads a sheet while other requests go on.
pub fn read<T: Copy + Owned>(
  request: http.Request,
  parse: pure fn() -> T fails BadSheet,
) -> Upload<T> {
  request.compute(() => Upload<T>.rows(parse()) catch sheet { Upload<T>.refused(sheet) })
}

data BadSheetReply is Json { error: Text, message: Text, problems: List<Problem> }

pub fn refuse_sheet(sheet: BadSheet) -> Response {
  message = "Nothing was saved. Correct the sheet, and send it again."
  http.json(422, json.encode(BadSheetReply {
    error: "bad_sheet",
    message,
    problems: sheet.problems,
  }))
}

data ConflictReply is Json { error: Text, message: Text, codes: List<Text> }

// `codes` are the tags or labels that can't be saved.
pub fn refuse_codes(error: Str, message: Str, take codes: List<Text>) -> Response {
  http.json(409, json.encode(ConflictReply { error, message, codes }))
}
