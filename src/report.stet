// Puts what was found into words.
import ./notation
import ./reduction { Reduction }

pub fn polynomial(reduction: Reduction, gain: Str) -> Text {
  section("Characteristic polynomial", [notation.in_s(reduction.polynomial, gain)])
}

fn section(title: Str, lines: [Text]) -> Text {
  "{title}:\n" + lines.map(line => "  {line}\n").join("")
}
