// A mistake in an input file, in words for whoever has to mend it.
pub data Mistake { message: Text, line_number: Int? = none }

pub fn Mistake.in_file(self, file: Str) -> Text {
  if @line_number is some(number) { "{file}:{number}: {@message}" } else { "{file}: {@message}" }
}
