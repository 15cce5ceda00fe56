// Downloading a marked trace. The largest downloads are in test/ and slow/.
import tasks
import server/scenarios { Reply, anonymous }
import ./helpers { get, post_delete, run_of, sample, saved, slow_link, with_server }

with scenarios

test "the marked trace downloads as CSV" {
  with_server(() => {
    trace = saved(sample, "sample.txt")
    run = run_of(trace, slow_link("aware"))
    expect get(run).contains("{run}/marked.csv")
    download = get("{run}/marked.csv")
    expect download.header("content-disposition").contains("sample.txt-run-1.csv")
    expect download.body.lines() == [
      "packet,time_ns,size_bytes,incoming_color,color,committed_before,committed_after,peak_before,peak_after",
      "1,0,100,,green,100,0,200,100",
      "2,0,100,green,yellow,0,0,100,0",
      "3,0,100,,red,0,0,0,0",
      "4,50000000,100,red,red,50,50,100,100",
      "5,100000000,100,yellow,yellow,100,100,200,100",
    ]
    expect get("{trace}/runs/2/marked.csv").status() == 404
  })
}

test "a CSV is sandboxed, and isn't cached" {
  with_server(() => {
    reply = get("{run_of(saved(sample), slow_link("blind"))}/marked.csv")
    expect reply.header("content-security-policy") == "sandbox; default-src 'none'"
    expect reply.header("cache-control") == "private, no-store"
    expect reply.header("referrer-policy") == "no-referrer"
  })
}

test "several runs can be downloaded at once" {
  with_server(() => {
    trace = saved(sample)
    paths = ["blind", "aware", "blind"].map(mode => "{run_of(trace, slow_link(mode))}/marked.csv")
    one_by_one = paths.map(path => get(path).body)
    expect simulate(only: [], () => tasks.map_index(3, i => get(paths[i]).body)) == one_by_one
  })
}

// It fills more than one of the store's batches, and each of its packets finds a different level.
fn run_of_long_trace() -> (Text, Text) {
  trace = saved(List.filled_by(4_100, i => "{i} 1").join("\n"))
  settings = "committed_rate=0&committed_burst=5000&peak_rate=0&peak_burst=6000&mode=blind"
  (trace, run_of(trace, settings))
}

fn is_whole_long_csv(reply: Reply) -> Bool {
  rows = List.filled_by(4_100, i => {
    "{i + 1},{i},1,,green,{5_000 - i},{4_999 - i},{6_000 - i},{5_999 - i}\r\n"
  })

  reply.body.cut('\n').1 == rows.join("") and reply.header("content-length") == "{reply.body.size}"
}

test "the buckets carry on through a long CSV" {
  with_server(() => {
    expect is_whole_long_csv(get("{run_of_long_trace().1}/marked.csv"))
  })
}

test "a CSV that ends just where a batch does is whole, and a HEAD gives its length" {
  (count, size, last_row) = each(
    (4_096, 159_505, "4096,4095,1,,yellow,0,0,4096,4095"),
    (8_192, 300_639, "8192,8191,1,,red,0,0,0,0"),
  )

  with_server(() => {
    trace = saved(List.filled_by(count, i => "{i} 1").join("\n"))
    settings = "committed_rate=0&committed_burst=4095&peak_rate=0&peak_burst=8191&mode=blind"
    path = "{run_of(trace, settings)}/marked.csv"
    whole = get(path).body
    expect whole.size == size and whole.lines().last() == last_row

    head = anonymous().call("HEAD", path, "")
    expect head.status() == 200 and head.header("content-type") == "text/csv; charset=utf-8"
    expect head.header("content-length") == "{size}"
  })
}

test "a download that races a delete is whole, or doesn't look it" {
  with_server(() => {
    (trace, run) = run_of_long_trace()
    replies = simulate(only: [], () => tasks.map_index(2, i => {
      if i == 0 { get("{run}/marked.csv") } else { post_delete(trace) }
    }))

    if replies[0].end is :status(status) { expect status == 404 or is_whole_long_csv(replies[0]) }
    expect replies[1].status() == 303
  })
}
