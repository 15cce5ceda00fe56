// Uploading a trace, and the limits on what the bench holds.
import multipart
import server/scenarios { Reply, anonymous, power_loss, start }
import ./helpers {
  get, post_delete, post_form, problem_in, rows_of, run_of, sample, saved, slow_link, trace_a,
  upload, with_server,
}
import ./main

with scenarios

test "an uploaded trace is listed, and outlasts a power failure" {
  with_server(() => {
    trace = saved(sample)
    power_loss()
    start([])
    expect get("/").body.contains(trace)
    expect get(trace).body.contains("5 packets")
    expect get("{trace}/original").body == sample
    expect get("/traces/unknown").status() == 404
  })
}

test "a bad upload is explained, and isn't saved" {
  with_server(() => {
    unsorted = upload("unsorted.txt", "5 64\n4 64\n")
    expect unsorted.status() == 400 and unsorted.contains("Line 2: this packet's time is earlier")
    expect upload("mac.txt", "# note\r5 64\r").contains("Line 1: it ends with just a CR")
    expect upload("empty.txt", "").contains("The trace has no packets.")
    expect upload("n".repeat(256), sample).status() == 400
    expect anonymous().post("/traces", "trace=0+64", :form).status() == 415
    expect get("/").body.contains("There are no traces here.")
  })
}

fn has_upload_form_below_problem(reply: Reply) -> Bool {
  reply.body.cut_text("role='alert'>").1?.contains(`<input type="file" name="trace"`) == true
}

test "a file's field and name are checked before its lines" {
  with_server(() => {
    for (reply, message) in [
      (
        post_form("/traces", [:file("file", "bad.txt", "text/plain", "5 0")]),
        "Choose a trace file.",
      ),
      (upload("n".repeat(256), "5 0"), "The file&#39;s name can have at most 255 characters."),
    ] {
      expect reply.status() == 400 and problem_in(reply) == message
      expect has_upload_form_below_problem(reply)
    }
  })
}

test "an upload that's sent twice with one idempotency key makes two traces" {
  with_server(() => {
    client = anonymous().with_header("idempotency-key", "key")
    parts: List<multipart.Part> = [:file("trace", "a.txt", "text/plain", trace_a)]
    traces = [1, 2].map(_ => post_form("/traces", parts, client).header("location"))
    expect traces[0] != traces[1] and rows_of("/")[1..].size == 2
  })
}

fn as_utf16(text: Str, is_big_endian: Bool) -> List<u8> {
  var bytes = List<u8>()
  for char in text.chars {
    unit = u16(Int(char))
    if is_big_endian { bytes.put_be16(unit) } else { bytes.put_le16(unit) }
  }

  bytes
}

test "a UTF-16 trace is refused for its encoding, and the upload page names those that work" {
  with_server(() => {
    for mark in ["\u{feff}", ""] {
      for ending in ["\r\n", "\n"] {
        for is_big_endian in [false, true] {
          text = "{mark}0 1500{ending}120000 64 yellow{ending}"
          refused = upload("wide.txt", as_utf16(text, is_big_endian))
          expect refused.status() == 400
          expect problem_in(refused) == "The file isn&#39;t plain text. Save it as UTF-8 or ASCII."
        }
      }
    }

    expect get("/").contains("There are no traces here.") and get("/").contains("UTF-8 or ASCII")
    for before in ["", "\u{feff}", "# a zero: \u{0}\n"] {
      trace = saved("{before}0 1500\n120000 64 yellow\n")
      expect get(trace).contains("2 packets")
    }

    expect upload("mac.txt", "0 1500\r120000 64 yellow").contains("Line 1: it ends with just a CR")
  })
}

test "a file's name can't add markup to a page" {
  with_server(() => {
    trace = saved(sample, "<script>.txt")
    for page in [get("/"), get(trace)] {
      expect page.body.contains("&lt;script&gt;.txt") and not page.body.contains("<script>")
    }
  })
}

test "whatever fails during an upload, a trace that's listed is whole" {
  with_server(() => {
    reply = simulate(() => upload("sample.txt", sample))
    listed = get("/").body
      .split_text(`href="/traces/`)
      .list()[1..]
      .map(rest => "/traces/{rest.cut('"').0}")
    if reply.end is :status(303) { expect listed == [reply.header("location")] }
    for trace in listed {
      expect get("{trace}/original").body == sample
      expect rows_of(run_of(trace, slow_link("blind"))).has("Total 5 500")
    }
  })
}

test "a real bench's limits are given as 1 GiB and 100,000 traces" {
  expect limit_met(error.new(403, code: "over_quota"), default_limits)
    == "All uploaded files together can take 1 GiB."
  expect limit_met(error.new(507, code: "too_many_files"), default_limits)
    == "The bench holds at most 100,000 traces."
  expect limit_met(error.new(507, code: "full"), default_limits) is none
}

fn serve_small_bench() -> u8 {
  main.serve(Limits { max_bytes_per_owner: 20, max_files_per_owner: 3 }) catch _ { return 1 }

  0
}

test "a bench that's full of traces gives its limit, and a delete makes room" {
  scenarios.run(serve_small_bench, () => {
    oldest = saved("0 1")
    for _ in 0..2 { expect upload("one.txt", "0 1").status() == 303 }
    refused = upload("one.txt", "0 1")
    expect refused.status() == 507 and not refused.contains("too_many_files")
    expect problem_in(refused) == "The bench holds at most 3 traces. Delete a trace to make room."
    expect has_upload_form_below_problem(refused)
    expect post_delete(oldest).status() == 303 and upload("one.txt", "0 1").status() == 303
  })
}

type Padding = Int where 0 <= it <= 12
type BenchStep = upload(Padding) | delete_oldest
type FewBenchSteps = List<BenchStep> where it.size <= 10

test "whichever limit an upload meets, it's told that limit and how to make room" (
  steps: FewBenchSteps,
) {
  scenarios.run(serve_small_bench, () => {
    var kept = List<(Text, Size)>()
    for step in steps {
      :upload(padding) = step else {
        if not kept.is_empty() { expect post_delete(kept.remove(0).0).status() == 303 }
        continue
      }

      contents = "0 1{" ".repeat(padding)}"
      reply = upload("one.txt", contents)
      is_over_bytes = kept.sum(((_, size)) => size) + contents.size > 20
      if not is_over_bytes and kept.size < 3 {
        kept.push((reply.header("location"), contents.size))
        continue
      }

      (status, limit) = if is_over_bytes {
        (403, "take 20 bytes")
      } else {
        (507, "at most 3 traces")
      }

      expect reply.status() == status and has_upload_form_below_problem(reply)
      expect problem_in(reply).ends_with("{limit}. Delete a trace to make room.")
    }
  })
}
