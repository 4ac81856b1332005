// Why the program has to end with exit code 1.
import io

pub data Failure { message: LogLine }

pub fn Failure.report(self) -> u8 { io.report(1, "soundout: {@message}") }
