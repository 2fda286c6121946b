// What the tests of several modules share.
import ./number { Number }
import ./ratio { Ratio }
import ./scheme { Scheme }

// The example's scheme. Its true values are 4.997, 78.46, 941.5 and 796.6.
pub const tank_scheme: Str = embed "../examples/tank.scheme"
pub const tank_headings: Str = "name,radius,area,volume,density\n"
pub const worksheet_headings: Str = "name,line,part,reason,out of,marks\n"

pub table Ending | text: Str {
  lf             | "\n"
  crlf           | "\r\n"
  cr             | "\r"
}

pub fn written(text: Str) -> Ratio { ratio.read(text) else panic("the test wrote a number") }

pub fn exactly(text: Str) -> Number { number.exact(written(text)) }

pub fn fraction_of(top: Int, bottom: Int) -> Ratio { written("{top}/{bottom}") }

// To keep a scheme short, a test writes ; where a new line starts.
pub fn scheme_text(lines: Str) -> Text { lines.replace(";", "\n") }

pub fn scheme_of(lines: Str) -> Scheme { scheme.read(scheme_text(lines)) }
