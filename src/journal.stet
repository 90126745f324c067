// The log, which goes to standard output.
import time

pub fn line(message: LogLine) { Console.print("{time.format_ms(Clock.now())} {message}") }
