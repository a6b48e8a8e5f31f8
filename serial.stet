// Tells a draft or an entry from every other, so that a handle can't lead to the wrong one.
import clock { random_id }

// A Document never gives out a number twice. But its copies go on counting from the same place, and
// it can't tell that it has been copied, so each new serial also gets a random stamp of 63 bits.
//
// Stamps are never saved. What a Document starts with needs none, since all of its copies have it.
pub data Serial { number: u64, stamp: Int = 0 }

// The serial of the saved document, and of its top folder.
pub const first_serial = Serial { number: 0 }

pub fn Serial.draw(number: u64) -> Serial { Serial { number, stamp: random_id(Int.max_value()) } }
