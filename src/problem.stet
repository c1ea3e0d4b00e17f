// A mistake in an input file, in words for whoever has to mend it.
pub data Problem { message: Text, line_number: Int? = none }
