// A mistake in what the editor gave, with a message for her.
pub data InputError { message: Text }

pub fn error_at(file: Str, line: Int, message: Str) -> InputError {
  InputError { message: "{file}, line {line}: {message}" }
}
