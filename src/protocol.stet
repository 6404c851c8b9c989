// The datagrams that clients send and receive. README.md describes them.

pub const max_id_size = 128
pub const max_name_size = 1024
pub const max_datagram_size = 2048

pub data Increment { id: Str, name: Str, amount: u64 }
pub type Request = add(Increment) | get(id: Str, name: Str) | malformed(id: Str)
pub type Refusal = malformed | overflow | id_reused | full
pub type Outcome = counted | duplicate | refused(Refusal)
pub data Reading { total: u64, shard_count: Int }

// Names and ids reach operators' terminals, so they can't hold control characters.
fn parse_word(word: [u8], max_size: Int) -> Str? {
  text = try word.utf8()
  if text.size > max_size { return none }
  for char in text.chars {
    if char.is_unsafe_to_print() { return none }
  }

  text
}

pub fn parse_name(word: [u8]) -> Str? { parse_word(word, max_name_size) }

fn parse_operands(id: Str, words: [[u8]]) -> Request? {
  match words {
    ["add", _, name, amount] => {
      :add(Increment { id, name: try parse_name(name), amount: try amount.to_u64() })
    }
    ["get", _, name] => :get(id, try parse_name(name))
    else => none
  }
}

// Returns none for a datagram that gets no reply. That includes every reply, since two servers that
// answered each other's replies would never stop.
pub fn parse_request(datagram: [u8]) -> Request? {
  claim never panics

  words = datagram.words().list()
  ["add" | "get", word, ..] = words[..] else return none
  id = try parse_word(word, max_id_size)
  parse_operands(id, words) else :malformed(id)
}

pub fn outcome_reply(id: Str, outcome: Outcome) -> Text {
  match outcome {
    :counted => "ok {id} counted\n"
    :duplicate => "ok {id} duplicate\n"
    :refused(reason) => "refused {id} {reason.name}\n"
  }
}

pub fn total_reply(id: Str, reading: Reading) -> Text {
  state = if reading.shard_count > 1 { "split" } else { "whole" }
  "total {id} {reading.total} {state} {reading.shard_count}\n"
}
