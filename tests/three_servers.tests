// Three connections that the tests share. Each frame is a letter's byte and then the number.

import wakeful { Keepalive }
import wakeful/simulator { SentFrame }

pub fn keepalive_a() -> Keepalive { Keepalive.new([0xaa, 0, 0, 0, 1], 30s, sequence_at: 1) }
pub fn keepalive_b() -> Keepalive { Keepalive.new([0xbb, 0, 0, 0, 100], 45s, sequence_at: 1) }
pub fn keepalive_c() -> Keepalive { Keepalive.new([0xcc, 0, 0, 0, 7], 30s, sequence_at: 1) }

// Returns the number and the time of each keepalive that one server has had.
pub fn heard_by(letter: u8, on_air: [SentFrame]) -> List<(u32, Duration)> {
  on_air.filter(sent => sent.frame[0] == letter).map(sent => (sent.frame.load_be32(1), sent.at))
}
