// Gathers every field that a request was sent. A record that `is http.Form` or `is http.Query`
// would skip the names that it doesn't have, and so hide a misspelled setting.
import error
import multipart
import streams
import system
import url { Param }
import server/http { Body, Request }

// A form's text fields, and the names of those that held a file instead.
pub data SentForm { fields: List<Param>, file_fields: List<Text> = [] }

pub fn in_address(request: Request) -> List<Param> {
  url.parse_query(request.target().cut('?').1 else "")
}

pub fn in_body(request: Request, body: Body) -> SentForm {
  match request.media_type() else "text/plain" {
    "application/x-www-form-urlencoded" | "text/plain" => SentForm {
      fields: url.parse_query(body.bytes.utf8_lossy()),
    }
    "multipart/form-data" => in_parts(request.header("content-type"), body.bytes)
    else => fail error.new(
      415,
      "a form has to be sent as application/x-www-form-urlencoded or multipart/form-data",
    )
  }
}

fn in_parts(content_type: Str?, body: [u8]) -> SentForm {
  var reader = multipart.form(content_type, max_files: system.no_limit)
  var at: Size = 0, file_fields = List<Text>()
  while reader.next_file(() => streams.next_from(body, edit at)) is some(file) {
    file_fields.push(file.field_name)
  }

  // A value that isn't UTF-8 is kept, to be reported like any other mistake. But a form that also
  // has a file is no form of settings, so there `finish` may refuse it.
  fields = if file_fields.is_empty() {
    reader.finish_as_bytes().map(((name, value)) => Param { name, value: value.utf8_lossy() })
  } else {
    reader.finish().all.map(((name, value)) => Param { name, value })
  }

  SentForm { fields, file_fields }
}
