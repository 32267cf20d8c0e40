// Fetches a panel from a host that gives this reply.
fn fetch_given(status: u16, content_type: Str?) {
  var headers = List<(Str, Str)>()
  if content_type is some(given) { headers.push(("content-type", given)) }
  var http = web.FakeHttp { replies: [web.reply(status, "pix", headers)] }
  host = PanelHost { host: web.Client { site: web.site("https://panels.example") } }
  with Http = edit http { host.fetch(4, "moth/4/a.png") }
}

test "of all the statuses for success, only those that give the whole file count as a panel" {
  status = u16(each(200..300))
  if status is 200 | 203 {
    fetch_given(status, "image/png")
  } else if status == 204 {
    expect fetch_given(status, "image/png") fails Incomplete { .. }
  } else {
    expect fetch_given(status, "image/png") fails Unreachable { .. }
  }
}

test "an error page isn't a panel, in any kind of text" {
  kind = each(
    "text/html",
    "text/xml",
    "application/json",
    "application/problem+json",
    "application/xml",
    "Application/XHTML+XML",
  )
  expect fetch_given(200, kind + each("", "; charset=utf-8", " ;q=1")) fails Incomplete { .. }
}

test "a picture is a panel, even if it's XML or its host doesn't know its type" {
  fetch_given(200, none)
  fetch_given(
    200,
    each("image/webp", "image/svg+xml; charset=utf-8", "video/mp4", "binary/octet-stream"),
  )
}
