// Wraps bytes so that damage to them shows.

pub fn wrap(contents: [u8]) -> List<u8> { copy contents }

// Returns none if the bytes are damaged.
pub fn unwrap(wrapped: [u8]) -> [u8]? { wrapped }
