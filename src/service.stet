// The client of the publishing service, whose API is in README.md.
import backoff
import codec
import json { Json }
import sha256
import system
import tasks
import web
import ./failure { Failure }

const first_retry_delay = 500ms
const max_retry_delay = 30s

// If the service asks for a longer wait than this, the editor is told, and can come back later.
const max_retry_after = 5m

// The report shows this much of the body of an error.
const max_shown_bytes = 1024

pub data Service { api: web.Client, book: Text, max_attempts: Int, timeout: Duration }

data Receipt is Json { sha256: Text }

// What came of one attempt at an upload. `retry_after` is none if another attempt wouldn't help.
type Attempt = stored(is_new: Bool) | failed(Failure, retry_after: Duration?)

// Publishes `text` as the chapter with this number, and returns false if the service had it
// already. Repeating an upload is harmless, since the service stores each number only once.
pub fn Service.publish(self, number: Int, text: [u8]) -> Bool {
  claim if succeeds { last Service.attempt returned :stored(_) }

  // A chapter is only called unpublished if no attempt at all may have stored it.
  claim if fails Failure(failure) and not failure.may_be_published {
    every Service.attempt(_, _, _) returned attempt {
      attempt is :failed(why, _) and not why.may_be_published
    }
  }

  var delays = backoff.Backoff.new(@max_attempts, first_retry_delay, max_retry_delay)
  var attempts = 0, may_be_published = false
  loop {
    attempts += 1
    (failure, retry_after) = match @attempt(number, text) {
      // If an earlier attempt's reply was lost, that attempt is probably why the service has it.
      :stored(is_new) => return is_new or may_be_published
      :failed(failure, retry_after) => (failure, retry_after)
    }

    // A refusal doesn't undo an earlier attempt that got through.
    may_be_published = may_be_published or failure.may_be_published
    Log.line("chapter {number}: attempt {attempts} failed: {system.unquoted_line(failure.reason)}")
    if retry_after is some(after) and delays.wait(after) { continue }

    fail Failure {
      reason: "the upload failed after {attempts.with_noun("attempt", "attempts")}: {failure.reason}",
      details: failure.details,
      may_be_published,
    }
  }
}

fn Service.attempt(self, number: Int, text: [u8]) -> Attempt {
  // The result is the judgment of what the one request got.
  claim web.Client.send.calls.size == 1
  claim before judge(answer, _, _) { last web.Client.send returned got and identical(got, answer) }
  claim last judge returned judgment and judgment == result

  request = web.Request {
    method: "PUT",
    body: :bytes("application/octet-stream", text),
    timeout: @timeout,
    truncate_body: true,
  }

  // Dropping a request at an interrupt would leave the chapter in doubt. It has its own time limit.
  sent = tasks.uncanceled(forever, () => @api.send("/books/{@book}/chapters/{number}", request))
  judge(sent, codec.hex(sha256.sha256(text)), Clock.now())
}

fn judge(sent: web.SendResult, digest: Str, now: Moment) -> Attempt {
  // A chapter only counts as published on a receipt for its exact text.
  claim if result is :stored(_) { sent is :response(response) and is_receipt(response, digest) }

  // It only counts as unpublished if the request never left, or the service turned it down.
  claim if result is :failed(failure, _) and not failure.may_be_published {
    sent is :not_sent(_) | :invalid(_) or (sent.status() is some(status) and 400 <= status <= 499)
  }

  may_be_published = not rules_out_storing(sent)
  :response(response) = sent else {
    is_lasting = sent is :invalid(_) or (sent is :not_sent(why) and why.is_lasting())
    failure = Failure { reason: sent.describe(), may_be_published }
    return :failed(failure, if is_lasting { none } else { 0s })
  }

  if is_receipt(response, digest) { return :stored(response.status == 201) }

  details = response.body.first_items(max_shown_bytes).utf8_lossy()
  answer = "the service answered {response.status}"
  if response.ok() {
    // The reply may have been cut short, or have come from something other than the service.
    reason = "{answer} without a receipt for this text"
    return :failed(Failure { reason, details, may_be_published }, 0s)
  }

  if not is_temporary(response.status) {
    return :failed(Failure { reason: answer, details, may_be_published }, none)
  }

  after = response.retry_after(now) else 0s
  if after > max_retry_after {
    reason = "{answer} and asked for a wait of over {max_retry_after}"
    return :failed(Failure { reason, details, may_be_published }, none)
  }

  :failed(Failure { reason: answer, details, may_be_published }, after)
}

fn is_receipt(response: web.Response, digest: Str) -> Bool {
  response.status is 200 | 201
    and response.body.utf8() is some(body)
    and json.try_decode<Receipt>(body) is some(receipt)
    and receipt.sha256 == digest
}

// A gateway may answer 408, 499 or a 5xx after it has passed the request on.
fn rules_out_storing(sent: web.SendResult) -> Bool {
  status = sent.status() else return sent is :not_sent(_) | :invalid(_)
  status is 400..=498 and status != 408
}

table is_temporary(status: u16) -> Bool {
  408 or 429 or 500..=599 => true
  else                    => false
}
