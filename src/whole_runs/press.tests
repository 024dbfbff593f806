// A fake publishing service, which keeps to the API in README.md unless a test says otherwise.
import codec
import json
import sha256
import server/scenarios {
  Behavior, FakeResponse, PeerRequest, PeerResponse, Peers, set_peer_behavior,
}

pub shared type Press {
  // It answers 404 for any other book.
  pub book: Text = "tale",
  pub chapters: List<Text> = [],
  pub uploads: Int = 0,
  // The number and the If-Match header of each of those.
  pub conditions: List<(Int, Text?)> = [],
  pub questions: Int = 0,
  // If this is false, it takes uploads and refuses every other call.
  pub tells: Bool = true,
  // If this is false, it gives its count without the chapters' hashes.
  pub lists_hashes: Bool = true,
  // If there's one, this is its answer to the question.
  pub fixed_listing: Text? = none,
  // How long it takes to say what it has.
  pub telling_time: Duration = 0s,
  // The next uploads are carried out, but get these statuses. A 0 loses the reply.
  pub next_statuses: List<Int> = [],
}

pub Press is Peers {
  fn respond(edit self, request: PeerRequest) -> FakeResponse {
    if request.header("authorization") != "Bearer placeholder" {
      return FakeResponse { status: 401 }
    }

    if @tells and request.route is ["GET", "books", asked] and asked == @book {
      @questions += 1
      return FakeResponse { body: @listing(), delay_ms: @telling_time.ms() }
    }

    ["PUT", "books", book, "chapters", digits] = request.route
      else return FakeResponse { status: 404 }

    if book != @book { return FakeResponse { status: 404 } }

    number = digits.to_int() else return FakeResponse { status: 404 }
    expect 1 <= number <= @chapters.size + 1  // No chapter is ever sent before its turn.
    @uploads += 1
    condition = request.header("if-match")
    @conditions.push((number, condition))
    is_new = number > @chapters.size and condition is none
    if is_new { @chapters.push(request.body) }
    if @chapters.get(number - 1) is some(live) and condition == tag_of(live) {
      @chapters[number - 1] = request.body
    }

    if not @next_statuses.is_empty() { return FakeResponse { status: @next_statuses.remove(0) } }
    if @chapters.get(number - 1) != request.body {
      if condition is not none { return FakeResponse { status: 412 } }
      return FakeResponse { status: 409, body: "a different text is published under this number" }
    }

    body = json.object().put("sha256", hash_of(request.body)).finish()
    FakeResponse { status: if is_new { 201 } else { 200 }, body }
  }
}

fn Press.listing(self) -> Text {
  if @fixed_listing is some(body) { return body }

  count = json.object().put("chapters", @chapters.size)
  if not @lists_hashes { return count.finish() }

  count.put("sha256", @chapters.map(text => hash_of(text))).finish()
}

pub fn hash_of(text: Str) -> Text { codec.hex(sha256.sha256(text)) }
pub fn tag_of(text: Str) -> Text { "\"{hash_of(text)}\"" }

// Changes how the service responds to uploads, and to nothing else.
pub fn set_uploads(response: PeerResponse, optional: Bool = false) {
  set_peer_behavior("press", Behavior { response, path: "/books/tale/chapters/" }, optional)
}
