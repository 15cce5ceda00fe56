// Every field that a request was sent. A record that `is http.Form` or `is http.Query` would skip
// the names that it doesn't have, and so hide a misspelled setting.
import error
import multipart
import url { Param }
import server/http { Body, Request }
import ./sent_settings

pub fn in_address(request: Request) -> List<Param> {
  url.parse_query(request.target().cut('?').1 else "")
}

pub fn in_body(request: Request, body: Body) -> List<Param> {
  match request.media_type() else "text/plain" {
    "application/x-www-form-urlencoded" | "text/plain" => url.parse_query(body.bytes.utf8_lossy())
    "multipart/form-data" => in_parts(request.header("content-type") else "", body.bytes)
    else => fail error.new(
      415,
      "a form has to be sent as application/x-www-form-urlencoded or multipart/form-data",
    )
  }
}

fn in_parts(content_type: Str, body: [u8]) -> List<Param> {
  // This refuses files, but unlike `read_with_files` it takes a value that isn't UTF-8.
  fields = multipart.read_fields(content_type, body) catch error.Error { status: 415, .. } {
    return with_files(multipart.read_with_files(content_type, body))
  }

  fields.map(((name, value)) => Param { name, value: value.utf8_lossy() })
}

// Each file counts as a field, so that its name is refused like any other.
fn with_files(form: multipart.Form) -> List<Param> {
  var fields = form.fields.all.map(((name, value)) => Param { name, value })
  for file in form.files {
    name = file.header.field_name
    if sent_settings.is_setting(name) { fail error.new(415, "a setting can't be sent as a file") }
    fields.push(Param { name, value: "" })
  }

  fields
}
