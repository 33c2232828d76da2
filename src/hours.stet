// The hours of the day in which something happens, every day.
//
// They're kept as a set, so an hour can't be counted twice however the ranges were entered.

// An hour on the clock. 18 is the hour from 18:00 to 19:00.
pub type Hour = Int where 0 <= it < 24
pub type Length = Int where 1 <= it <= 24

// The program's day runs from dawn to dawn, so that a night is never cut in two.
pub const dawn = 6

// An unbroken run of hours, which may cross midnight.
pub data Span { start: Hour, length: Length }

pub type Hours { is_on: [Bool; 24] = [false; 24] }

pub Hours is Equal

pub fn hour_after_dawn(elapsed: Size) -> Hour {
  claim result == (6 + elapsed) % 24

  (dawn + elapsed) % 24
}

pub fn clock(hour: Hour) -> Text {
  claim result.size == 5 and result[0] == '0' + hour / 10 and result[1] == '0' + hour % 10
  claim result.ends_with(":00")

  "{hour.zero_pad(2)}:00"
}

// If `from` and `to` are the same, it's the whole day.
pub fn Span.between(from: Hour, to: Hour) -> Span {
  Span { start: from, length: if from < to { to - from } else { to + 24 - from } }
}

pub fn Span.end(self) -> Hour { (@start + @length) % 24 }

pub fn Span.has(self, hour: Hour) -> Bool { (hour + 24 - @start) % 24 < @length }

// A range has the hours on both sides of midnight, and no others.
pub proof fn midnight_is_crossed_in_full(from: Hour, to: Hour, hour: Hour) {
  claim if from < to { Span.between(from, to).has(hour) == (from <= hour < to) }
  claim if from >= to {
    Span.between(from, to).has(hour) == (hour >= from or hour < to)
  }
}

pub fn Span.in_words(self) -> Text {
  if @length == 24 { "all day and night" } else { "{clock(@start)}-{clock(@end())}" }
}

pub fn Hours.new() -> Hours { Hours {} }

pub fn Hours.between(from: Hour, to: Hour) -> Hours { Hours {}.plus(Span.between(from, to)) }

pub fn Hours.has(self, hour: Hour) -> Bool { @is_on[hour] }

pub fn Hours.count(self) -> Size { @is_on.count(is_on => is_on) }

pub fn Hours.toggle(edit self, hour: Hour) { @is_on[hour] = not @is_on[hour] }

pub fn Hours.plus(self, span: Span) -> Hours {
  claim every hour: Hour { result.has(hour) == (@has(hour) or span.has(hour)) }

  var is_on = @is_on
  for hour in 0..24 { is_on[hour] = @has(hour) or span.has(hour) }
  Hours { is_on }
}

pub fn Hours.minus(self, span: Span) -> Hours {
  claim every hour: Hour { result.has(hour) == (@has(hour) and not span.has(hour)) }

  var is_on = @is_on
  for hour in 0..24 { is_on[hour] = @has(hour) and not span.has(hour) }
  Hours { is_on }
}

// All of the span is among these hours, and the hour on each side of it isn't. The whole day has no
// sides, and starts at midnight.
pub spec fn Hours.has_stretch(self, span: Span) -> Bool {
  (every hour: Hour {
    if span.has(hour) { @has(hour) }
  })
    and if span.length == 24 {
      span.start == 0
    } else {
      not @has((span.start + 23) % 24) and not @has((span.start + span.length) % 24)
    }
}

// Returns the longest runs that make up these hours, in the order that they start after dawn.
pub fn Hours.spans(self) -> List<Span> {
  claim every span in result { @has_stretch(span) }
  claim every span: Span {
    if @has_stretch(span) { result.has(span) }
  }

  if @count() == 24 { return [Span { start: 0, length: 24 }] }

  var spans = List<Span>()
  for elapsed in 0..24 {
    invariant every span in spans { @has_stretch(span) }
    invariant every span: Span {
      if @has_stretch(span) and (span.start + 18) % 24 < elapsed { spans.has(span) }
    }

    start = hour_after_dawn(elapsed)
    if not @has(start) or @has((start + 23) % 24) { continue }
    var length = 1
    while @has((start + length) % 24) {
      invariant 1 <= length <= 23
      invariant every hour: Hour {
        if (hour + 24 - start) % 24 < length { @has(hour) }
      }

      length += 1
    }

    spans.push(Span { start, length })
  }

  spans
}

pub fn Hours.in_words(self) -> Text {
  if @count() == 0 { "no hours" } else { @spans().map(span => span.in_words()).join(", ") }
}

// Hours are typed and saved as ranges, such as "18-22, 5-7".
pub Hours is Shown {
  fn text(self) -> Text {
    @spans().map(span => "{span.start}-{if span.end() == 0 { 24 } else { span.end() }}").join(", ")
  }
}

pub Hours is FromText {
  misfit = "must be ranges of whole hours, such as 18-22, 5-7"

  fn read(text: Str) -> Hours? {
    var hours = Hours {}
    for range in text.split(',') {
      if not range.is_blank() { hours = hours.plus(try read_span(range)) }
    }

    hours
  }
}

fn read_span(text: Str) -> Span? {
  (first, second) = text.cut('-')
  from = try read_time(first)
  to = try read_time(try second)

  // "6-6" could mean no hours, twelve or twenty-four. The whole day is "0-24".
  if from == to or (from, to) == (24, 0) { return none }
  Span.between(from % 24, to % 24)
}

fn read_time(text: Str) -> Size? {
  hour = try text.trim().trim_suffix(":00").parse_digits(10)
  if hour <= 24 { Size(hour) } else { none }
}
