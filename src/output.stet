// Reads what a service prints. If nobody did, a full pipe would put the service to sleep.
import net
import tasks

const chunk_bytes = 65536
const tail_bytes = 2048

// This is many times what a pipe holds, so only a flood that's still going reaches it.
const max_unread_chunks = 1024

// `tail` is the end of what has been read.
pub type Output { pipe: net.ConnId, tail: List<u8> = [] }

pub fn Output.new(pipe: net.ConnId) -> Output { Output { pipe } }

// Returns true once the marker has been printed, or false if the wait is cut short. The end of the
// output doesn't end the wait, since the service may still be running.
pub fn Output.read_until(edit self, marker: Str?) -> Bool {
  while Net.read(@pipe, edit @tail, chunk_bytes) is :ok(_) {
    if @search_and_trim(marker) { return true }

    // A service that never stops printing mustn't hold up the sampling of the others.
    if not tasks.yield_now() { return false }
  }

  _ = tasks.sleep(forever)
  false
}

// Like `read_until`, for what has already been printed.
pub fn Output.finds_unread(edit self, marker: Str) -> Bool {
  for _ in 0..max_unread_chunks {
    if Net.read_some(@pipe, edit @tail, chunk_bytes) is :ok(0) | :closed | :broken { break }
    if @search_and_trim(marker) { return true }
  }

  false
}

fn Output.search_and_trim(edit self, marker: Str?) -> Bool {
  is_found = marker is some(text) and @tail.contains(text)

  // Enough is kept to find a marker that arrives in pieces.
  kept = max(tail_bytes, marker?.size else 0)
  if @tail.size > kept { @tail.remove_range(0, @tail.size - kept) }
  is_found
}

pub fn Output.last_words(self) -> Text { @tail.trim().utf8_lossy() }
