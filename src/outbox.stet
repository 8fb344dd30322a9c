// What a client has yet to be sent, and what becomes of it when the client falls behind.
//
// News is all that the server itself has to say. It's never missed, so a client that falls too far
// behind with it is disconnected. Talk is what other players say. They decide how much of it there
// is, so it has its own room, and a client that's behind just misses it.

pub const max_news_size = 64 << 10
pub const max_queued_remarks = 100

// A write has to wait at about 256 KB, or sooner on some links, and the client's commands aren't
// read while it does. So talk stops short of that.
const max_backlog_for_talk = 192 << 10

// If `is_last` is set, the connection ends once this has been sent.
pub data Outbox { news: Text = "", talk: List<QueuedRemark> = [], is_last: Bool = false }

// All the lines of a remark, and the position in the news at which it was said.
pub data QueuedRemark { text: Text, position: Size }

pub fn Outbox.has_talk(self) -> Bool { not @talk.is_empty() }

pub fn Outbox.is_empty(self) -> Bool { @news.is_empty() and not @has_talk() }

// Queues one or more lines. Returns whether the outbox changed.
pub fn Outbox.add_news(edit self, text: Str) -> Bool {
  if @is_last { return false }
  @is_last = @news.size + text.size >= max_news_size
  @news.add(if @is_last { "You fell too far behind.\n" } else { "{text}\n" })
  true
}

// Queues the lines of a remark, unless too many are already waiting here. Returns whether it did.
pub fn Outbox.offer_remark(edit self, text: Str) -> Bool {
  if @is_last or @talk.size >= max_queued_remarks { return false }
  @talk.push(QueuedRemark { text: "{text}\n", position: @news.size })
  true
}

// Drops the talk if too much is already waiting in the client's socket. `backlog` is in bytes.
pub fn Outbox.drop_talk_if_behind(edit self, backlog: Int) {
  if backlog > max_backlog_for_talk { @talk.clear() }
}

// Returns the news, with each remark in its place.
pub fn Outbox.into_text(take self) -> Text {
  if not @has_talk() { return take @news }
  var merged = "", position = 0
  for remark in @talk {
    merged.add(@news[position..remark.position])
    merged.add(remark.text)
    position = remark.position
  }

  merged + @news[position..]
}
