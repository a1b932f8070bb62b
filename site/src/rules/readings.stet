// The other ways in which a field's cells could be read. A wrong order of day, month and year often
// fits every cell, and so does the wrong mark in 1,234, so no failure would show it.
import ./field { Field }
import ./formats { Format }
import ./sample { Line }

// `line` is the first that this format reads differently, and `value` is what it reads there.
pub data OtherReading { key format: Format, line: Line, value: Text }

pub fn other_readings(field: Field, lines: [Line]) -> List<OtherReading> {
  // A date or a decimal mark that can be read in two ways says so, and names just the formats that
  // read it another way.
  claim every format: Format {
    result.any(reading => reading.format == format) == reads_another_way(field, format, lines)
  }

  // What each one says of its line is true.
  claim every reading in result { lines.has(reading.line) and is_true_of(reading, field) }

  if not is_easily_mistaken(field.format) { return [] }
  fitting = lines.filter(line => field.fits(line))

  prove every format: Format {
    reads_another_way(field, format, fitting) == reads_another_way(field, format, lines)
  }

  var found = List<OtherReading>()
  for at, format in Format.all {
    invariant every done in Format.all[..at] {
      if reads_another_way(field, done, fitting) { found.any(reading => reading.format == done) }
    }

    invariant every reading in found { reads_another_way(field, reading.format, lines) }

    if read_as(format, field, fitting) is some(reading) { found.push(reading) }
  }

  found
}

fn is_easily_mistaken(format: Format) -> Bool { format.kind == :date or format is :point | :comma }

spec fn is_true_of(reading: OtherReading, field: Field) -> Bool {
  Field { ..field, format: reading.format }.value_in(reading.line) == reading.value
    and field.fits(reading.line)
    and field.value_in(reading.line) != reading.value
}

spec fn reads_another_way(field: Field, format: Format, lines: [Line]) -> Bool {
  other = Field { ..field, format }
  ((field.format.kind == :date and format.kind == :date)
      or (field.format is :point | :comma and format is :point | :comma))
    and (every line in lines {
      if field.fits(line) { other.fits(line) }
    })
    and (any line in lines {
      field.fits(line) and other.value_in(line) != field.value_in(line)
    })
}

fn read_as(format: Format, field: Field, fitting: [Line]) -> OtherReading? {
  proved require is_easily_mistaken(field.format) and every line in fitting { field.fits(line) }
  claim (result is not none) == reads_another_way(field, format, fitting)
  claim if result is some(reading) {
    reading.format == format and fitting.has(reading.line) and is_true_of(reading, field)
  }

  is_rival = is_easily_mistaken(format) and format.kind == field.format.kind
  if not is_rival or format == field.format { return none }
  other = Field { ..field, format }
  if not fitting.all(line => other.fits(line)) { return none }
  line = try fitting.first_where(line => other.value_in(line) != field.value_in(line))
  OtherReading { format, line, value: try other.value_in(line) }
}
