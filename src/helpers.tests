// Short ways to write the values that tests need.
import ./calendar { Day, Span }

pub fn on(text: Text) -> Day { Day.read(text) else panic("a test has a wrong date") }

pub fn span(first: Text, last: Text) -> Span { Span { first: on(first), last: on(last) } }
