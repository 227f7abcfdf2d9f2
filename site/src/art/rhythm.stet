// The pace of the parade, which the dancer and the drums share.

pub const beats_a_second = 2.3
