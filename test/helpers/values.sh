# The values and `must` lines that each ask something different of the package's proofs. A value's
# lines declare the type Value and the function `value`, and `stored` also needs `margin`.

numbers='type Value = Int
fn value() -> Value { 7 }'

shared='shared type Value { count: Int = 0 }
fn value() -> Value { Value {} }'

nested='type Value = word(Text) | quoted(nesting.MeasuredSequence<Value>)
fn value() -> Value { :word("x") }'

# This has RELEASING.md's field that takes no memory.
stored='data Value { run: fn(Size) -> Size, unused: ProofOnly<Text> = proof_only("") }
fn value() -> Value { Value { run: margin } }'

strict='must not panic
must terminate
must be proved'
