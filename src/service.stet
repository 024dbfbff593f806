// The client of the publishing service, whose API is in README.md.
import backoff
import codec
import json { Json }
import sha256
import system
import tasks
import web
import ./draft { Effect }
import ./failure { Failure }
import ./progress

const first_retry_delay = 500ms
const max_retry_delay = 30s

// If the service asks for a longer wait than this, the editor is told, and can come back later.
const max_retry_after = 5m

// The report shows this much of the body of an error.
const max_shown_bytes = 1024

pub data Service { api: web.Client, book: Text, max_attempts: Int, timeout: Duration }

data Receipt is Json { sha256: Text }

// These are read from the same answer, but separately, so that bad hashes don't spoil the count.
data LiveCount is Json { chapters: Size }
data Hashes is Json { sha256: List<Text> = [] }

// What the service has of the book: how many chapters, and the hash of each, if it gave those.
pub data Listing { live_count: Size, hashes: List<Text>? }

// What came of one attempt at an upload.
type Attempt = stored(is_new: Bool) | failed(AttemptError)

data AttemptError {
  reason: Text,
  details: Text,
  may_have_stored: Bool,
  // It got a 409, or a 412 to a correction, which shows that the service doesn't have this text
  // under this number.
  is_conflict: Bool,
  retry: Retry,
}

// Whether to make a call again, when it didn't get what it was after.
type Retry =
  | after(least_wait: Duration)
  | useless        // Another attempt wouldn't help.
  | wait_too_long  // The service asked for a wait of over `max_retry_after`.

// Asks what the service has of the book, within the limits of one upload. Returns none if the
// service can't or won't tell, and at once if the task is canceled.
pub fn Service.list_chapters(self) -> Listing? {
  // It never guesses, and never ignores a count: the result is what the service's last answer said.
  claim last web.Client.send returned got and listing_in(got) == result
  claim before web.Client.send(_, _, _) {
    every web.Client.send(_, _, _) returned got { listing_in(got) is none }
  }

  // It only asks, and about this book.
  claim before web.Client.send(api, path, call) {
    identical(api, @api)
      and is_address(path, "/books/{@book.percent_encode()}")
      and call.method == "GET"
      and call.timeout == @timeout
  }

  claim web.Client.send.calls.size <= max(@max_attempts, 1)

  // If a kept connection broke, the client would ask again unbidden, or the first upload would be
  // left in doubt.
  request = web.Request {
    headers: [("connection", "close")],
    timeout: @timeout,
    truncate_body: true,
  }

  var delays = backoff.Backoff.new(@max_attempts, first_retry_delay, max_retry_delay)
  loop {
    sent = @api.send("/books/{@book}", request)
    if listing_in(sent) is some(listing) { return listing }

    progress.add("asking what the service has failed: {system.unquoted_line(sent.describe())}")

    // A service that only takes uploads may answer 501, and the uploads are waiting.
    if sent.status() == 501 { return none }

    :after(least_wait) = retry_for(sent, Clock.now()) else return none
    if not delays.wait(least_wait) { return none }
  }
}

// A 404 isn't a count of 0, since it's also what a service that lacks this call would answer.
fn listing_in(sent: web.SendResult) -> Listing? {
  claim every count: Size {
    (result?.live_count == count)
      == (sent is :response(response)
        and response.status == 200
        and is_utf8(response.body)
        and json.means(response.body, LiveCount { chapters: count }))
  }

  // It has hashes just if the same answer has a well-formed one for each chapter.
  claim if result is some(listing) and sent is :response(response) {
    every hashes: List<Text> {
      (listing.hashes == hashes)
        == (json.means(response.body, Hashes { sha256: hashes })
          and hashes.size == listing.live_count
          and every hash in hashes { is_hash(hash) })
    }
  }

  :response(response) = sent else return none
  if response.status != 200 { return none }

  body = try response.body.utf8()
  live_count = (try json.try_decode<LiveCount>(body)).chapters
  Listing { live_count, hashes: hashes_in(body, live_count) }
}

fn hashes_in(body: Str, live_count: Size) -> List<Text>? {
  hashes = (try json.try_decode<Hashes>(body)).sha256
  if hashes.size == live_count and hashes.all(hash => is_hash(hash)) { hashes } else { none }
}

fn is_hash(text: Str) -> Bool {
  text.size == 64 and text.bytes.all(digit => digit is '0'..='9' | 'a'..='f')
}

// Publishes `text` as the chapter with this number. A correction gives the hash of the text that it
// replaces. Repeating an upload is harmless, since the service replaces no other text.
pub fn Service.publish(self, number: Int, text: [u8], replaces: Str? = none) -> Effect {
  claim succeeds == (last Service.attempt returned :stored(_))

  // Each attempt is for this number, this text and this hash, and none follows a receipt.
  claim before Service.attempt(service, sent_number, sent_text, sent_hash) {
    identical(service, self)
      and sent_number == number
      and sent_text == text
      and sent_hash == replaces
  }

  claim before Service.attempt(_, _, _, _) { Service.attempt never returned :stored(_) }

  // It only tries again if that may help, and no more often than it's allowed to.
  claim before Service.attempt(_, _, _, _) {
    Service.attempt never returned :failed(AttemptError { retry: :useless | :wait_too_long, .. })
  }

  claim Service.attempt.calls.size <= max(@max_attempts, 1)

  // After a temporary failure, it only gives up if the backoff says to.
  claim if fails {
    last Service.attempt returned :failed(AttemptError { retry: :useless | :wait_too_long, .. })
      or last backoff.Backoff.wait returned false
  }

  // Just a correction is a revision. It only says that the service had the chapter already if the
  // service said so.
  claim if succeeds { (result is :revised) == (replaces is not none) }
  claim if succeeds and result is :already_there { last Service.attempt returned :stored(false) }

  // A chapter is called unpublished just if each attempt that may have stored it was followed by a
  // conflict.
  claim if fails Failure(failure) {
    (not failure.may_be_published)
      == after Service.attempt(_, _, _, _) returned :failed(AttemptError {
        may_have_stored: true,
        ..,
      }) {
        Service.attempt returned :failed(AttemptError { is_conflict: true, .. })
      }
  }

  // The editor is never warned about a text that the service ended by refusing as a conflict.
  claim if fails Failure(failure) {
    if last Service.attempt returned :failed(AttemptError { is_conflict: true, .. }) {
      not failure.may_be_published
    }
  }

  claim if fails Failure(failure) { failure.is_correction == (replaces is not none) }

  var delays = backoff.Backoff.new(@max_attempts, first_retry_delay, max_retry_delay)
  var attempts = 0, may_be_published = false
  loop {
    attempts += 1
    error = match @attempt(number, text, replaces) {
      :stored(_) if replaces is not none => return :revised
      // If an earlier attempt's reply was lost, that attempt is probably why the service has it.
      :stored(is_new) => return if is_new or may_be_published { :added } else { :already_there }
      :failed(error) => error
    }

    // Any other refusal says nothing of whether an earlier attempt got through.
    may_be_published = (may_be_published and not error.is_conflict) or error.may_have_stored
    progress.add(
      "chapter {number}: attempt {attempts} failed: {system.unquoted_line(error.reason)}"
    )
    if error.retry is :after(least_wait) and delays.wait(least_wait) { continue }

    fail Failure {
      reason: "the upload failed after {attempts.with_noun("attempt", "attempts")}: {error.reason}",
      details: error.details,
      may_be_published,
      is_correction: replaces is not none,
    }
  }
}

fn Service.attempt(self, number: Int, text: [u8], replaces: Str?) -> Attempt {
  // The one request puts this text at this number of this book.
  claim web.Client.send.calls.size == 1
  claim before web.Client.send(api, path, call) {
    identical(api, @api)
      and is_address(path, "/books/{@book.percent_encode()}/chapters/{number}")
      and call.method == "PUT"
      and call.body is :bytes(_, body)
      and body == text
      and call.timeout == @timeout
      and call.max_redirects == 0
  }

  // Only a correction has a condition, which is the hash of the text that it replaces.
  claim before web.Client.send(_, _, call) {
    match replaces {
      some(hash) => call.headers is [(name, value)] and name == "if-match" and value == "\"{hash}\""
      none => call.headers.is_empty()
    }
  }

  // The result is the judgment of what that request got, against this text's hash.
  claim before judge(answer, digest, is_correction, _) {
    last web.Client.send returned got
      and identical(got, answer)
      and digest == codec.hex_of(sha256.sha256_of(text))
      and is_correction == (replaces is not none)
  }

  claim last judge returned judgment and judgment == result
  claim if result is :failed(error) and error.is_conflict { not error.may_have_stored }

  condition = replaces.map(hash => "\"{hash}\"")
  headers: List<(Str, Str)> = if condition is some(tag) { [("if-match", tag)] } else { [] }
  request = web.Request {
    method: "PUT",
    headers,
    body: :bytes("application/octet-stream", text),
    timeout: @timeout,
    truncate_body: true,
  }

  // Dropping a request at an interrupt would leave the chapter in doubt. It has its own time limit.
  sent = tasks.uncanceled(forever, () => @api.send("/books/{@book}/chapters/{number}", request))
  judge(sent, codec.hex(sha256.sha256(text)), replaces is not none, Clock.now())
}

// A book's name that can't be part of a path makes an invalid address, to which nothing is sent.
spec fn is_address(path: Url, expected: [u8]) -> Bool {
  path.as_str() == expected or not path.is_valid()
}

fn judge(sent: web.SendResult, digest: Str, is_correction: Bool, now: Moment) -> Attempt {
  // A chapter counts as published just on a receipt for its exact text, and as new on a 201.
  claim (result is :stored(_)) == (sent is :response(response) and is_receipt(response, digest))
  claim if result is :stored(is_new) { is_new == (sent.status() == 201) }

  // It counts as unpublished just if the request never left, or the service turned it down.
  claim if result is :failed(error) {
    (not error.may_have_stored)
      == (sent is :not_sent(_) | :invalid(_) or sent.status() is some(400..=407 | 409..=498))
  }

  claim (result is :failed(AttemptError { is_conflict: true, .. }))
    == (sent.status() == 409 or (is_correction and sent.status() == 412))
  claim if result is :failed(error) { (error.retry is :after(_)) == is_worth_retrying(sent, now) }

  if sent is :response(response) and is_receipt(response, digest) {
    return :stored(response.status == 201)
  }

  retry = retry_for(sent, now)
  :failed(AttemptError {
    reason: reason_for(sent, retry),
    details: details_of(sent),
    may_have_stored: not rules_out_storing(sent),
    is_conflict: sent.status() == 409 or (is_correction and sent.status() == 412),
    retry,
  })
}

// Words what an upload got in place of a receipt.
fn reason_for(sent: web.SendResult, retry: Retry) -> Text {
  :response(response) = sent else return sent.describe()

  answer = "the service answered {response.status}"
  if response.ok() { return "{answer} without a receipt for this text" }
  if retry is :wait_too_long {
    return "{answer} and asked for a wait of over {max_retry_after}"
  }

  answer
}

fn details_of(sent: web.SendResult) -> Text {
  :response(response) = sent else return ""
  response.body.first_items(max_shown_bytes).utf8_lossy()
}

// The temporary failures in README.md, unless the service asks for a wait of over five minutes.
spec fn is_worth_retrying(sent: web.SendResult, now: Moment) -> Bool {
  match sent {
    :response(response) => match response.status {
      200..=299 => true
      408 | 429 | 500..=599 => (response.retry_after(now) else 0s) <= 5m
      else => false
    }
    :not_sent(why) => not why.is_lasting()
    :invalid(_) => false
    :too_large(_, _) | :truncated(_, _) | :lost(_) | :timed_out | :canceled(_) => true
  }
}

fn retry_for(sent: web.SendResult, now: Moment) -> Retry {
  :response(response) = sent else {
    is_lasting = sent is :invalid(_) or (sent is :not_sent(why) and why.is_lasting())
    return if is_lasting { :useless } else { :after(0s) }
  }

  // The reply may have been cut short, or have come from something other than the service.
  if response.ok() { return :after(0s) }
  if not is_temporary(response.status) { return :useless }

  asked = response.retry_after(now) else 0s
  if asked > max_retry_after { :wait_too_long } else { :after(asked) }
}

fn is_receipt(response: web.Response, digest: Str) -> Bool {
  claim result
    == (response.status is 200 | 201
      and is_utf8(response.body)
      and json.means(response.body, Receipt { sha256: digest }))

  response.status is 200 | 201
    and response.body.utf8() is some(body)
    and json.try_decode<Receipt>(body) is some(receipt)
    and receipt.sha256 == digest
}

// A gateway may answer 408, 499 or a 5xx after it has passed the request on.
fn rules_out_storing(sent: web.SendResult) -> Bool {
  status = sent.status() else return sent is :not_sent(_) | :invalid(_)
  status is 400..=498 and status != 408
}

table is_temporary(status: u16) -> Bool {
  408 or 429 or 500..=599 => true
  else                    => false
}
