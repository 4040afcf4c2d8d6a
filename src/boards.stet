// The readout boards of a run.
import ./trigger { Time }

// These limits are this server's choices.
pub const max_boards = 128
pub type ChannelCount = Int where 1 <= it <= 256

const name_characters = ascii_set_where(c => c is 'a'..='z' | '0'..='9' | '-' | '_')
pub type Name = Text where 1 <= it.size <= 32 and it.bytes.all(c => name_characters.has(c))

// A detector board's pulses make events, and a shield board's pulses veto them.
pub type Role = detector | shield

pub data Board {
  name: Name,
  role: Role,
  channels: ChannelCount,
  reported: Time = 0,  // It has reported everything before this time.
  is_active: Bool = true,
}

pub fn detector_channels(boards: [Board]) -> Int {
  boards.sum(board => if board.role is :detector { board.channels } else { 0 })
}
