// How a stream separates its messages.

pub type Framing = counted | newline
