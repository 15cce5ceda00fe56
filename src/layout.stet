// What all of the pages share.
import error
import markup
import time
import server/http { Request, Response }
import server/page
import ./trace { Color, Packet }

const style: Html = embed "style.html"

pub fn respond(status: u16, title: Str, content: Html) -> Response {
  page.html(status, """
    <!doctype html>
    <html lang="en">
    <head>
    <meta charset="utf-8">
    <meta name="viewport" content="width=device-width, initial-scale=1">
    <title>{title} · Policer Bench</title>
    {style}
    </head>
    <body>
    <header><a href="/">Two-Rate Policer Bench</a></header>
    <main><h1>{title}</h1>{content}</main>
    </body>
    </html>
    """)
}

pub fn error_page(_request: Request, failure: error.Error) -> Response {
  respond(failure.status, "That didn't work", problem(failure.public_message()))
}

pub fn problem(message: Str) -> Html { "<p class='problem' role='alert'>{message}</p>" }

// As in "2027-03-01 09:00 UTC".
pub fn date_and_time(moment: Moment) -> Text {
  "{time.format(moment).first_bytes(16).replace("T", " ")} UTC"
}

pub fn number_cells(numbers: [Int]) -> List<Html> {
  var cells = List<Html>()
  for number in numbers { cells.push("<td>{number.with_commas()}</td>") }
  cells
}

// For a number that may be too large for an Int.
pub fn with_commas(number: i128) -> Text {
  require number >= 0

  var rest = number, groups = ""
  while rest >= 1_000 {
    groups = ",{Int(rest % 1_000).zero_pad(3)}{groups}"
    rest /= 1_000
  }

  "{rest}{groups}"
}

test "a wide number is written like any other" (number: Size) {
  expect with_commas(number) == number.with_commas()
}

// As in "1,250 (12.5%)". Only none is shown as 0%, and only all as 100%, since a single red packet
// can matter.
pub fn with_share(part: Int, whole: Int) -> Text {
  require 0 <= part <= whole and whole > 0

  percent = (100.0 * F64(part) / F64(whole)).to_fixed(1)
  shown = match percent {
    "0.0" if part > 0 => "under 0.1"
    "100.0" if part < whole => "over 99.9"
    else => percent
  }

  "{part.with_commas()} ({shown}%)"
}

expect with_share(1_250, 10_000) == "1,250 (12.5%)" and with_share(0, 5) == "0 (0.0%)"

expect with_share(1, 10_000) == "1 (under 0.1%)"
  and with_share(9_999, 10_000) == "9,999 (over 99.9%)"

pub fn badge(color: Color) -> Html { "<span class='badge {color.name}'>{color.name}</span>" }

pub fn packet_headings() -> Html {
  "<th>Packet</th><th>Time (ns)</th><th>Size (bytes)</th><th>Arrived as</th>"
}

pub fn packet_cells(number: Int, packet: Packet) -> Html {
  incoming: Html = if packet.incoming is some(color) { badge(color) } else { "–" }
  "{number_cells([number, packet.time, packet.size])}<td>{incoming}</td>"
}
