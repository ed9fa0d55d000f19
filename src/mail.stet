// What one change has to tell each client. The hall delivers it as the change ends.

// Names one connection, and is never used again.
pub type ClientId = distinct Int

pub data Letter { client: ClientId, text: Text, is_last: Bool = false }
pub data Mail { letters: List<Letter> = [] }

// `text` is one or more lines, without the last line's ending.
pub fn Mail.tell(edit self, client: ClientId, text: Str) {
  @letters.push(Letter { client, text: "{text}\n" })
}

// Like `tell`, and then the connection ends.
pub fn Mail.dismiss(edit self, client: ClientId, text: Str) {
  @letters.push(Letter { client, text: "{text}\n", is_last: true })
}
