// A mistake in an input file, in words for whoever has to mend it.
pub data Problem { message: Text, line_number: Int? = none }

pub fn Problem.in_file(self, file: Str) -> Text {
  if @line_number is some(number) { "{file}:{number}: {@message}" } else { "{file}: {@message}" }
}
