import web { FakeHttp, reply }

// This is the SHA-256 of "abc", from FIPS 180.
const receipt = `{"sha256":"ba7816bf8f01cfea414140de5dae2223b00361a396177a9cb410ff61f20015ad"}`

const hash_a = "0123456789abcdef".repeat(4)
const hash_b = "f".repeat(64)

with Http = FakeHttp {}, progress.Progress = progress.new()

fn press() -> Service {
  api = web.Client { site: web.site("https://press.example") catch _ { panic("it's valid") } }
  Service { api, book: "moby dick", max_attempts: 3, timeout: 10s }
}

fn publish() -> Effect { press().publish(7, "abc") }

test "a chapter is put at its number" {
  Http.replies = [reply(201, receipt), reply(200, receipt)]
  expect publish() is :added and publish() is :already_there
  expect Http.sent[0].method == "PUT" and Http.sent[0].body == "abc".bytes
  expect Http.sent[0].url == "https://press.example/books/moby%20dick/chapters/7"
}

test "every attempt at a correction has the hash that it replaces, and no other upload has one" {
  replaces: Str? = each(none, some(hash_a[..]))
  Http.replies = [:timed_out, reply(503), reply(200, receipt)]
  _ = press().publish(7, "abc", replaces)
  expect Http.sent.size == 3
  for sent in Http.sent {
    expect sent.header("if-match") == replaces.map(hash => "\"{hash}\"")
  }
}

test "a correction is a revision, whichever receipt it gets" {
  Http.replies = [each(reply(200, receipt), reply(201, receipt))]
  expect press().publish(7, "abc", replaces: hash_a) is :revised
}

test "a temporary failure is retried" {
  first = each(reply(408), reply(429), reply(500), reply(503), :timed_out, :not_sent(:timed_out))
  Http.replies = [first, reply(201, receipt)]
  expect publish() is :added and Http.sent.size == 2
}

test "a chapter whose reply was lost still counts as new" {
  Http.replies = [:timed_out, reply(200, receipt)]
  expect publish() is :added
}

test "a refusal isn't retried" {
  status: u16 = each(400, 401, 404, 409, 412, 413)
  Http.replies = [reply(status, "no thanks")]
  expect publish() fails Failure {
    reason: "the upload failed after 1 attempt: the service answered {status}",
    details: "no thanks",
    may_be_published: false,
    is_correction: false,
  }
}

test "a failure to connect that won't pass by itself isn't retried" {
  Http.replies = [:not_sent(:tls_mismatch)]
  expect publish() fails Failure { may_be_published: false, .. }
  expect Http.sent.size == 1
}

test "the attempts run out" {
  Http.replies = List.filled(4, reply(429))
  expect publish() fails Failure {
    reason: "the upload failed after 3 attempts: the service answered 429",
    may_be_published: false,
    ..,
  }

  expect Http.sent.size == 3
}

test "a refusal after a lost reply leaves the chapter in doubt" {
  Http.replies = [each(:timed_out, reply(408), reply(502)), reply(429), reply(401)]
  expect publish() fails Failure { may_be_published: true, .. }
}

// What an attempt gets, and whether the service may have stored the text by it.
table Setback      | may_store: Bool | is_retried: Bool {
  unsent           | false           | true
  throttled        | false           | true
  no_reply         | true            | true
  unavailable      | true            | true
  no_receipt       | true            | true
  redirected       | true            | false
  unauthorized     | false           | false
  conflict         | false           | false
  garbled_conflict | false           | true
  mismatch         | false           | false
  garbled_mismatch | false           | true
}

fn Setback.reply(self) -> web.SendResult {
  match self {
    :unsent => :not_sent(:timed_out)
    :throttled => reply(429)
    :no_reply => :timed_out
    :unavailable => reply(503)
    :no_receipt => reply(200)
    :redirected => reply(307)
    :unauthorized => reply(401)
    :conflict => reply(409)
    :garbled_conflict => :truncated(409, :bad_headers)
    :mismatch => reply(412)
    :garbled_mismatch => :truncated(412, :bad_headers)
  }
}

test "a failed upload is in doubt just if an attempt may have stored it, with no conflict since" {
  is_correction = each(false, true)
  setbacks = [each(Setback.all), each(Setback.all), each(Setback.all)]
  Http.replies = setbacks.map(setback => setback.reply())

  made = setbacks[..(setbacks.find_where(setback => not setback.is_retried) else 2) + 1]
  last_conflict = made.find_last_where(
    setback => setback is :conflict | :garbled_conflict
      or (is_correction and setback is :mismatch | :garbled_mismatch)
  )
  is_in_doubt = made[(last_conflict else 0)..].any(setback => setback.may_store)
  expect press().publish(7, "abc", if is_correction { hash_a } else { none }) fails failure
    and failure.may_be_published == is_in_doubt
    and failure.is_correction == is_correction
  expect Http.sent.size == made.size
}

test "only a receipt for the same text confirms an upload" {
  answer =
    each(reply(200, "<html>"), reply(201, receipt.replace("ba78", "0000")), reply(202, receipt))
  Http.replies = List.filled(3, answer)
  expect publish() fails Failure { may_be_published: true, .. }
  expect Http.sent.size == 3
}

test "a receipt may say more, but its hash has to be whole and in lower case" {
  Http.replies = [reply(201, receipt.replace("}", `, "words": 1}`))]
  expect publish() is :added

  body = each(receipt.replace("ba", "BA"), receipt.replace("15ad", ""), `{"sha256":""}`, "\{}")
  Http.replies = List.filled(3, reply(201, body))
  expect publish() fails Failure { may_be_published: true, .. }
}

test "a redirect or a gateway's 499 isn't retried, and leaves the chapter in doubt" {
  status: u16 = each(301, 303, 307, 499)
  Http.replies = [reply(status, "", [("location", "/books/moby%20dick/chapters/8")])]
  expect publish() fails Failure { may_be_published: true, .. }
  expect Http.sent.size == 1
}

test "only the first 1 KiB of an error is kept" {
  Http.replies = [reply(400, "x".repeat(1025))]
  expect publish() fails failure and failure.details == "x".repeat(1024)
}

test "the waits between attempts start at up to 0.5 s, and double up to 30 s" {
  (attempts, longest) = each((2, 500ms), (3, 1500ms), (7, 31_500ms), (12, 181_500ms))
  Http.replies = List.filled(attempts, reply(503))
  began = Clock.monotonic()
  expect Service { ..press(), max_attempts: attempts }.publish(7, "abc") fails Failure { .. }
  expect Http.sent.size == attempts and longest / 2 <= Clock.monotonic() - began <= longest
}

test "Retry-After is obeyed, up to five minutes" {
  began = Clock.monotonic()
  Http.replies = [
    reply(503, "", [("retry-after", "300")]),
    reply(429, "", [("retry-after", "301")]),
  ]
  expect publish() fails failure and failure.reason.ends_with("asked for a wait of over 300s")
  expect 300s <= Clock.monotonic() - began < 301s
}

// ## Asking what it has

const two_chapters = `{"chapters":2}`

test "the service is asked how many chapters the book has" {
  Http.replies = [reply(200, two_chapters), reply(200, `{"chapters":0,"title":"Moby Dick"}`)]
  expect press().list_chapters()?.live_count == 2 and press().list_chapters()?.live_count == 0
  expect Http.sent[0].method == "GET" and Http.sent[0].header("connection") == "close"
  expect Http.sent[0].url == "https://press.example/books/moby%20dick"
}

fn listing_for(body: Str) -> Listing? {
  Http.replies = [reply(200, body)]
  press().list_chapters()
}

test "the count comes with a hash for each chapter, in order" {
  hashes: List<Text> = each([], [hash_a], [hash_b, hash_a], [hash_a, hash_a])
  body = json.object().put("sha256", hashes).put("chapters", hashes.size).finish()
  expect listing_for(body) == Listing { live_count: hashes.size, hashes }
}

test "a book with no chapters needs no list of hashes" {
  expect listing_for(`{"chapters":0}`) == Listing { live_count: 0, hashes: [] }
}

test "without just one well-formed hash for each chapter, the count still stands" {
  good = json.quote(hash_a)
  member = each(
    "",
    `,"sha256":7`,
    `,"sha256":null`,
    `,"sha256":{}`,
    `,"sha256":[]`,
    ",\"sha256\":{good}",
    ",\"sha256\":[{good}]",
    ",\"sha256\":[{good},{good},{good}]",
    ",\"sha256\":[{good},null]",
    ",\"sha256\":[{good},[{good}]]",
    ",\"sha256\":[{good},{good}],\"sha256\":[{good},{good}]",
  )
  expect listing_for("\{\"chapters\":2{member}}") == Listing { live_count: 2, hashes: none }
  expect Http.sent.size == 1
}

test "a hash is just 64 lower-case hex digits" {
  ending = each("", "ff", "F", "g", "/", ":", "`", " ", "\"", "\n", "é")
  hashes: List<Text> = [hash_a, hash_b[1..] + ending]
  body = json.object().put("chapters", 2).put("sha256", hashes).finish()
  expect listing_for(body) == Listing { live_count: 2, hashes: none }
}

test "the question is asked again after a temporary failure" {
  first = each(reply(408), reply(429), reply(503), :timed_out, :not_sent(:timed_out))
  Http.replies = [first, reply(200, two_chapters)]
  expect press().list_chapters()?.live_count == 2
}

test "a refusal to tell isn't a count, and isn't retried" {
  status: u16 = each(301, 401, 403, 404, 405, 501)
  Http.replies = [reply(status, two_chapters)]
  expect press().list_chapters() is none and Http.sent.size == 1
}

test "only a 200 with a whole number is a count" {
  body = each("", "<html>", "\{}", `{"chapters":2`, `{"chapters":-1}`, `{"chapters":1.5}`)
  Http.replies = [reply(200, body), reply(202, two_chapters), reply(500, two_chapters)]
  expect press().list_chapters() is none and Http.sent.size == 3
}

test "the question obeys Retry-After, up to five minutes" {
  began = Clock.monotonic()
  Http.replies = [
    reply(503, "", [("retry-after", "300")]),
    reply(429, "", [("retry-after", "301")]),
  ]
  expect press().list_chapters() is none and Http.sent.size == 2
  expect 300s <= Clock.monotonic() - began < 301s
}
