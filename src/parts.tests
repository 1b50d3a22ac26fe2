// The output that's held, for each part from the first.
pub fn outputs_of(parts: Parts) -> List<Output> { parts.ended + [parts.output] }
