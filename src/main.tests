// The server as a whole. Each other subject has a .tests file of its own, and helpers.tests has
// what they share.
import server/scenarios
import ./helpers {
  colors_of, csv_of, get, problem_in, rows_of, run_of, sample, saved, upload, with_server,
}

with scenarios

test "a new bench has no traces, and a wrong address gets a page" {
  with_server(() => {
    expect get("/").body.contains("There are no traces here.")
    missing = get("/nowhere")
    expect missing.status() == 404 and missing.header("content-type").starts_with("text/html")
  })
}

const sample_file: Str = embed "../sample-trace.txt"

const example_settings = "committed_rate=4000000&committed_burst=3000&peak_rate=8000000&peak_burst=6000&committed_start=1500&mode=aware"

const example_colors = "green yellow yellow yellow red red green yellow green red green"

test "README.md's example, from an upload to a run and both searches" {
  with_server(() => {
    trace = saved(sample_file)
    run = run_of(trace, example_settings)
    expect colors_of(run) == example_colors
    expect rows_of(run)[1..4] == [
      "green 4 (36.4%) 6,000 (42.4%)",
      "yellow 4 (36.4%) 5,076 (35.9%)",
      "red 3 (27.3%) 3,064 (21.7%)",
    ]
    expect rows_of(
      "{trace}/smallest-bursts?committed_rate=4000000&peak_rate=8000000&mode=blind"
    )[1..]
      == ["Committed 4,000,000 9,640 1 to 11 11,235,556", "Peak 8,000,000 8,940 1 to 6 11,235,556"]
    expect rows_of("{trace}/smallest-rates?committed_burst=3000&peak_burst=6000&mode=aware")[1..]
      == [
        "Committed 800,000,000 3,000 1 to 6 10,666,667",
        "Peak 400,000,000 6,000 1 to 6 11,178,667",
      ]
  })
}

test "a run's CSV can be uploaded once it's cut down to the time, size and color" {
  with_server(() => {
    run = run_of(saved(sample_file), example_settings)
    refused = upload("marked.csv", get("{run}/marked.csv").body)
    expect refused.status() == 400
    expect problem_in(refused) == "Line 1: write an arrival time, a size and an optional color."

    cut_down = csv_of(run).map(line => {
      cells = line.split(',').list()
      "{cells[1]},{cells[2]},{cells[4]}"
    })

    expect colors_of(run_of(saved(cut_down.join("\n")), example_settings)) == example_colors
  })
}
