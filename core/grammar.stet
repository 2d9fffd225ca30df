// How an editor finds the stops in snippet text, by the grammar of the Language Server Protocol.
// Only claims use this. It's stricter than an editor, which would take a stray $, } or \ as text.

pub spec type Mode =
  | text
  | text_escape
  // After a $, and then after its {.
  | dollar
  | brace
  | number(value: Int, has_brace: Bool)
  // The start of a variable's name.
  | name(List<u8>)
  | options
  | option_escape
  // After the | that ends the options.
  | options_end
  | malformed

// What has been read so far. The depth is the number of defaults that are open.
pub spec data Scan { mode: Mode, depth: Int, stops: List<Int> }

// Says whether the text is well formed, and has one final cursor, stops 1 to `last`, and no others.
pub spec fn has_stops_up_to(source: [u8], last: Int) -> Bool {
  end = settled(scan(source))
  end.mode is :text
    and end.depth == 0
    and end.stops.count(number => number == 0) == 1
    and (every number in end.stops { 0 <= number <= last })
    and every number in 1..last + 1 { end.stops.has(number) }
}

// Says whether an editor knows a variable of this name. It would make a stop of any other.
pub spec fn is_variable(name: [u8]) -> Bool {
  name == "TM_SELECTED_TEXT".bytes
    or name == "TM_CURRENT_LINE".bytes
    or name == "TM_CURRENT_WORD".bytes
    or name == "TM_LINE_INDEX".bytes
    or name == "TM_LINE_NUMBER".bytes
    or name == "TM_FILENAME".bytes
    or name == "TM_FILENAME_BASE".bytes
    or name == "TM_DIRECTORY".bytes
    or name == "TM_FILEPATH".bytes
    or name == "RELATIVE_FILEPATH".bytes
    or name == "WORKSPACE_NAME".bytes
    or name == "CLIPBOARD".bytes
    or name == "CURRENT_YEAR".bytes
    or name == "CURRENT_MONTH".bytes
    or name == "CURRENT_DATE".bytes
    or name == "LINE_COMMENT".bytes
    or name == "BLOCK_COMMENT_START".bytes
    or name == "BLOCK_COMMENT_END".bytes
}

pub spec fn is_in_name(byte: u8) -> Bool { byte is ('A'..='Z' | '_') }

pub spec fn scan(source: [u8]) -> Scan {
  scan_on(Scan { mode: :text, depth: 0, stops: [] }, source)
}

pub spec fn scan_on(start: Scan, source: [u8]) -> Scan {
  byte = source.last() else return start
  step(scan_on(start, source[..source.size - 1]), byte)
}

// Ends a number that has no brace, as anything but a digit does.
pub spec fn settled(at: Scan) -> Scan {
  if at.mode is :number(value, false) {
    Scan { ..at, mode: :text, stops: at.stops + [value] }
  } else {
    at
  }
}

pub spec fn step(at: Scan, byte: u8) -> Scan {
  is_digit = '0' <= byte <= '9'
  digit = Int(byte) - '0'
  mode: Mode = match at.mode {
    :dollar if byte == '{' => :brace
    :dollar if is_digit => :number(digit, false)
    :brace if is_digit => :number(digit, true)
    :number(value, has_brace) if is_digit => :number(value * 10 + digit, has_brace)
    :number(value, true) => return step_in_braces(Scan { ..at, stops: at.stops + [value] }, byte)
    :brace if is_in_name(byte) => :name([byte])
    :name(start) if is_in_name(byte) => :name(start + [byte])
    :name(name) if is_variable(name) and byte != '|' => return step_in_braces(at, byte)
    :text | :number(_, false) => return step_in_text(settled(at), byte)
    :text_escape if byte is ('$' | '}' | '\\') => :text
    :options if byte == '\\' => :option_escape
    :options if byte == '|' => :options_end
    :options => :options
    :option_escape if byte is (',' | '|' | '\\') => :options
    :options_end if byte == '}' => :text
    else => :malformed
  }

  Scan { ..at, mode }
}

spec fn step_in_text(at: Scan, byte: u8) -> Scan {
  match byte {
    '\\' => Scan { ..at, mode: :text_escape }
    '$' => Scan { ..at, mode: :dollar }
    '}' if at.depth > 0 => Scan { ..at, depth: at.depth - 1 }
    '}' => Scan { ..at, mode: :malformed }
    else => at
  }
}

// Reads what follows a stop's number or a variable's name.
spec fn step_in_braces(at: Scan, byte: u8) -> Scan {
  match byte {
    '}' => Scan { ..at, mode: :text }
    ':' => Scan { ..at, mode: :text, depth: at.depth + 1 }
    '|' => Scan { ..at, mode: :options }
    else => Scan { ..at, mode: :malformed }
  }
}

// The definitions above accept good text, and refuse a gap, a second cursor, none, an open default,
// or an unknown variable.
pub proof fn judges_examples() {
  claim has_stops_up_to(`${1:$2}$0`, 2)
  claim has_stops_up_to(`\$0$0`, 0)
  claim has_stops_up_to(`${1|$0|}$0`, 1)
  claim has_stops_up_to(`${CLIPBOARD:1}$0`, 0)
  claim not has_stops_up_to(`$2$0`, 2)
  claim not has_stops_up_to(`$0$0`, 0)
  claim not has_stops_up_to(`$01`, 1)
  claim not has_stops_up_to(`$0${1:`, 1)
  claim not has_stops_up_to(`${X}$0`, 0)
}
