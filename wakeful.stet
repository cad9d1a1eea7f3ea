// A network chip driver that wakes a sleeping computer only for the packets that it asked for.

pub module

import ./pattern

pub type Pattern = pattern.Pattern
