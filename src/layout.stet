// What all of the pages share.
import error
import markup
import time
import server/http { Request, Response }
import server/page

const style: Html = embed "style.html"

pub fn respond(status: u16, title: Str, content: Html) -> Response {
  page.html(status, """
    <!doctype html>
    <html lang="en">
    <head>
    <meta charset="utf-8">
    <meta name="viewport" content="width=device-width, initial-scale=1">
    <title>{title} · Policer Bench</title>
    {style}
    </head>
    <body>
    <header><a href="/">Two-Rate Policer Bench</a></header>
    <main><h1>{title}</h1>{content}</main>
    </body>
    </html>
    """)
}

pub fn error_page(_request: Request, failure: error.Error) -> Response {
  respond(failure.status, "That didn't work", problem(failure.public_message()))
}

pub fn problem(message: Str) -> Html { "<p class='problem' role='alert'>{message}</p>" }

// As in "2027-03-01 09:00 UTC".
pub fn date_and_time(moment: Moment) -> Text {
  "{time.format(moment).first_bytes(16).replace("T", " ")} UTC"
}

pub fn number_cells(numbers: [Int]) -> List<Html> {
  var cells = List<Html>()
  for number in numbers { cells.push("<td>{number.with_commas()}</td>") }
  cells
}
