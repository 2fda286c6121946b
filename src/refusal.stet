// Why a scheme, a file of answers or a worksheet is refused.
pub data Refusal { line: Int, column: Int? = none, message: Text }
