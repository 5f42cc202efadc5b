// Reads a datagram as a request.

pub const max_size = 1024

pub type Request = stock

// Why a datagram that begins with a command couldn't be read.
pub table Malformed | message: Str {
  stock_usage       | "expected: stock"
}

// Returns none if the datagram doesn't begin with a command. No reply begins with one, so two
// servers can't be tricked into answering each other forever.
pub fn parse(datagram: [u8]) -> Request? fails Malformed {
  match (try datagram.utf8()).words().list() {
    ["stock"] => :stock
    ["stock", ..] => fail :stock_usage
    else => none
  }
}
