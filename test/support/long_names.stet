// Names of the greatest length, for the scripts that fill the server to its limits.

pub fn name(number: Int) -> Text { "p{number.zero_pad(127)}" }

pub fn names(from: Int, to: Int) -> List<Text> { List.filled_by(to - from, at => name(from + at)) }
