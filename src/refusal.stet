// Why a scheme or a file of answers is refused.
pub data Refusal { line: Int, column: Int? = none, message: Text }
